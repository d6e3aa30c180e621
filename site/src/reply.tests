import test_tabs { BrowserTab, css, open_tab }
import ./helpers/player { fold_to, forecast_for, play, send }
import ./helpers/samples { honest_letters }
import ./helpers/saves { open_old_game }
import ./helpers/screen { figures, title_on_desk }

with test_tabs

fn farewell(tab: BrowserTab) -> Text { tab.texts(css(".farewell")).join("") }

test "he mentions a promise to pay that's left standing, with nothing in the margin" {
  tab = open_tab("/")
  play(tab, ["I will pay"])
  send(tab, 1, "please give me one more chance")
  expect tab.texts(css(".paragraph p"))[1..] == [
    "On 3rd October you wrote “I will pay”. Nothing has come yet, but you are civil about it, and "
      + "I can wait.",
  ]
  expect tab.texts(css(".paragraph:nth-of-type(1) .entries li")) == ["Fondness +1"]
  expect tab.count(css(".paragraph:nth-of-type(2) .entries li")) == 0
  expect farewell(tab).starts_with("Your obedient servant,")
  expect tab.texts(css(".signature")) == ["A. Pell"] and figures(tab) == ("£13", 4, 1)
}

test "he passes over any other promise that's left standing, though the ledger lists it" {
  tab = open_tab("/")
  play(tab, ["I am so sorry"])
  send(tab, 1, "please give me one more chance")
  expect tab.count(css(".paragraph")) == 1 and not tab.has_text(css(".reply"), "you wrote")
  expect tab.texts(css(".promises strong")) == ["to mend your ways"]
}

test "an insult breaks all three promises, and he quotes them in the order that they were made" {
  tab = open_tab("/")
  play(tab, [
    "I will pay",
    "please give me one more chance",
    "I regret this delay",
    "I have one chair left",
    "will you have dinner with me",
  ])
  expect title_on_desk(tab) == "STOPPAGE OF COAL"
  expect forecast_for(tab, 5, "your letters make good kindling")
    == "Mr. Pell will take this as an insult. It breaks your promise to pay. It breaks your "
      + "promise to mend your ways. It breaks your promise to keep him company. He'll be "
      + "suspicious, and look at the back."

  tab.click("Mail it")
  expect tab.texts(css(".greeting")) == ["To the Debtor,"]
  paragraphs = tab.texts(css(".paragraph p"))
  expect paragraphs.size == 5
  expect paragraphs[1].starts_with("On 3rd October you wrote “I will pay”.")
  expect paragraphs[2].starts_with("On 14th November you wrote “I regret this delay”.")
  expect paragraphs[3].starts_with("On 21st December you wrote “will you have dinner with me”.")
  expect farewell(tab).starts_with("For the firm,")
  expect tab.texts(css(".signature")) == ["A. Pell, Clerk"]
  expect tab.texts(css(".entries li"))
    == ["Debt +£2", "Trust −1", "Fondness −1", "Trust −3", "Trust −2", "Fondness −3", "Trust +1"]
  expect figures(tab) == ("£17", 0, 2) and tab.count(css(".promises li")) == 0
}

test "a reply quotes the promise that was broken, and shows the bill unfolded" {
  tab = open_tab("/")
  play(tab, ["I will pay"])
  send(tab, 1, "please give me two pounds")
  expect tab.has_text(css(".reply"), "On 3rd October you wrote “I will pay”. I repeated that")
  expect tab.has_text(css(".reply"), "what you were hiding")
  expect tab.texts(css(".entries li"))
    == ["Debt +£2", "Trust −1", "Fondness −1", "Trust −3", "Fondness −2"]
  expect tab.texts(css(".creased mark")) == ["please", "give me", "two pounds"]
  expect tab.has_text(css(".pencilled"), "vulture") and tab.is_visible("To the Debtor,")
}

test "these plain sentences can be folded and mailed, and get answers that fit" {
  (bill_number, sentence, meaning, answer) = each(
    (2, "one more letter", "a plea", "You shall have one more"),
    (4, "the clock and the kettle", "a payment", "I have valued the pair at two pounds"),
    (5, "have dinner", "an invitation", "you have asked me to dinner"),
    (5, "settle up with me", "an insult", "So it is I who am to pay you."),
    (8, "come", "an invitation", "an officer of the firm is calling there"),
    (8, "never come", "an insult", "I have put back my hat"),
    (10, "all I have", "a payment", "It came to two pounds, a button and a cough sweet."),
  )
  tab = open_old_game(honest_letters[..bill_number - 1])
  fold_to(tab, bill_number - 1, sentence)
  expect tab.has_text(css(".advice"), "Mr. Pell will take this as {meaning}.")
  tab.click("Mail it")
  expect tab.texts(css(".sent-words")) == [sentence] and tab.has_text(css(".reply"), answer)
}
