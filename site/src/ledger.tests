import test_tabs { BrowserTab, css, open_tab }
import ./bills
import ./helpers/player { forecast_for, play, read_on, send }
import ./helpers/samples { honest_letters, loving_letters, tender_letters }
import ./helpers/saves { open_new_game, open_old_game, play_old_game }
import ./helpers/screen { figures }

with test_tabs

test "a new account owes twelve pounds, and has promised nothing" {
  tab = open_tab("/")
  expect tab.texts(css(".debt, .vouched")) == ["£12", "£6"]
  expect tab.is_visible("Nothing that he's still waiting on.")
  expect tab.has_text(css(".outlook"), "ruin")
}

test "the ledger follows the letters, and lists only the promises that are open" {
  tab = open_tab("/")
  play(tab, loving_letters[..5])
  expect tab.texts(css(".debt, .vouched")) == ["£14", "£10"]
  expect tab.texts(css(".promises strong")) == ["to mend your ways", "to keep him company"]
  expect tab.texts(css(".promises small"))
    == ["“I regret this delay”, 14th November", "“will you have dinner with me”, 21st December"]
}

test "a kept promise shows in the marks, and turns the outlook" {
  tab = play_old_game(honest_letters[..5])
  expect tab.count(css("[aria-label='Trust: 10 of 10'] .earned")) == 10
  expect tab.count(css("[aria-label='Fondness: 1 of 10'] .earned")) == 1
  expect tab.has_text(css(".outlook"), "forgiveness")
}

test "the outlook is romance once he's fond and trusting enough" {
  tab = open_tab("/")
  play(tab, loving_letters[..6])
  expect tab.has_text(css(".outlook"), "romance")
}

test "the outlook isn't romance when a loving word would strain a promise and end in ruin" {
  set_time_limit(2m)
  tab = play_old_game([
    "I am so sorry",
    "please accept two pounds enclosed",
    "I regret this delay",
    "take the spoons and the kettle",
    "I beg your pardon for everything",
    "here is two pounds",
    "two pounds a week",
    "come after dark and stay to supper",
    "you are the one thing I hope for",
  ])
  expect tab.is_visible(css("[aria-label='Trust: 5 of 10']"))
  expect tab.is_visible(css("[aria-label='Fondness: 8 of 10']"))
  expect tab.texts(css(".promises strong")) == ["to pay"]
  outlook = tab.texts(css(".outlook"))

  send(tab, 9, "I love you")
  read_on(tab, button: "Wait for the knock")
  expect tab.texts(css("#heading")) == ["Ruin"]
  expect outlook == ["This is drifting toward ruin. Owe less, or win him over."]
}

// They leave £13, trust 5, fondness 7 and no promise.
const eight_letters: List<Text> = [
  "I will pay",
  "please accept two pounds enclosed",
  "you will have every penny by Easter",
  "I have one chair left",
  "I will settle up with the firm on Monday",
  "your letters keep me warm all winter",
  "the swans are my heart for you",
  "I have the money and it is enclosed",
]

fn ending_shown(tab: BrowserTab) -> Text {
  read_on(tab, button: "Wait for the knock")
  tab.texts(css("#heading")).join("")
}

test "swearing to pay on the ninth bill, and only pleading on the tenth, ends in ruin" {
  tab = open_old_game(eight_letters + ["I swear to pay everything"])
  expect figures(tab) == ("£14", 7, 7)
  outlook = tab.texts(css(".outlook"))
  said = forecast_for(tab, 9, "forgive the debt")
  tab.click("Mail it")
  reply = tab.texts(css(".paragraph p")).join(" ")
  margin = tab.texts(css(".entries li"))
  expect ending_shown(tab) == "Ruin" and figures(tab) == ("£14", 5, 9)

  expect outlook == ["This is drifting toward forgiveness, if you keep your promise to pay."]
  expect said
    == "Mr. Pell will take this as a plea. It strains your promise to pay. It's too thick to stay "
      + "shut, so he'll see the back. This would end in ruin."
  expect reply.contains("you wrote “I swear to pay everything”")
  expect reply.contains("I have seen the back.")
  expect margin == ["Fondness +1", "Trust −2", "Fondness +1"]
}

test "an oath that's kept on the tenth bill ends in forgiveness" {
  tab = open_old_game(eight_letters + ["I swear to pay everything"])
  send(tab, 9, "here is all I have")
  expect tab.has_text(css(".reply"), "“I swear to pay everything”. And here is the money.")
  expect ending_shown(tab) == "Forgiveness" and figures(tab) == ("£12", 9, 7)
}

test "a promise to mend your ways costs nothing by being open at the end" {
  tab = open_old_game(eight_letters + ["I plead guilty"])
  send(tab, 9, "forgive the debt")
  expect ending_shown(tab) == "Forgiveness" and figures(tab) == ("£14", 7, 10)
  expect tab.texts(css(".promises strong")) == ["to mend your ways"]
}

test "the ledger sets no condition if a plea would be forgiven even with the promise strained" {
  tab = open_old_game([
    "I will pay",
    "please accept two pounds enclosed",
    "you will have every penny by Easter",
    "take the spoons and the kettle",
    "I will settle up with the firm on Monday",
    "here is two pounds have mercy",
    "I promise you two pounds a week",
    "I have the money and it is enclosed",
    "I swear to pay everything",
  ])
  expect figures(tab) == ("£9", 10, 0)
  expect tab.texts(css(".outlook")) == ["This is drifting toward forgiveness."]
  send(tab, 9, "forgive the debt")
  expect tab.texts(css(".entries li")).has("Trust −2")
  expect ending_shown(tab) == "Forgiveness" and figures(tab) == ("£9", 8, 2)
}

test "a finished game is judged again as it's opened" {
  tab = open_old_game(eight_letters + ["I swear to pay everything", "forgive the debt"])
  expect tab.texts(css("#heading")) == ["Ruin"] and figures(tab) == ("£14", 5, 9)
}

const warned = " This would end in ruin."

const seven_letters: List<Text> = [
  "I am so sorry",
  "please accept two pounds enclosed",
  "I regret this delay",
  "take the spoons and the kettle",
  "I was too late",
  "take two pounds today",
  "the swans are for you",
]

test "the desk warns of a last letter that would throw forgiveness away, but lets it be mailed" {
  tab = open_new_game(seven_letters + ["please let me off", "you are a bad penny"])
  expect figures(tab) == ("£12", 6, 5)
  expect tab.texts(css(".outlook")) == ["This is drifting toward forgiveness."]
  for sentence in ["run away with me", "goodbye"] {
    expect forecast_for(tab, 9, sentence).ends_with(warned)
  }

  for sentence in ["here is all I have", "forgive the debt"] {
    expect not forecast_for(tab, 9, sentence).contains("ruin")
  }

  expect forecast_for(tab, 9, "I love you")
    == "Mr. Pell will take this as an endearment. This would end in ruin."
  tab.click("Mail it")
  expect ending_shown(tab) == "Ruin" and figures(tab).0 == "£13"
}

test "where forgiveness hangs on a promise to pay, the warning comes after the whole forecast" {
  tab = open_new_game(seven_letters + ["visit me with two pounds", "I swear to pay everything"])
  expect figures(tab) == ("£13", 8, 4)
  expect tab.texts(css(".outlook"))
    == ["This is drifting toward forgiveness, if you keep your promise to pay."]
  expect forecast_for(tab, 9, "forgive the debt")
    == "Mr. Pell will take this as a plea. It strains your promise to pay. It's too thick to stay "
      + "shut, so he'll see the back. This would end in ruin."
  expect forecast_for(tab, 9, "I love you").ends_with("look at the back.{warned}")
  expect not forecast_for(tab, 9, "here is all I have").contains("ruin")
  tab.click("Mail it")
  expect ending_shown(tab) == "Forgiveness"
}

test "where the ledger holds out romance, even a payment may be warned of" {
  tab = open_new_game(tender_letters[..9])
  expect figures(tab) == ("£15", 5, 10) and tab.has_text(css(".outlook"), "romance")
  expect forecast_for(tab, 9, "here is all I have").ends_with(warned)
  expect not forecast_for(tab, 9, "I love you").contains("ruin")
  tab.click("Mail it")
  expect ending_shown(tab) == "Romance"
}

test "the desk adds no warning if the ledger already says ruin" {
  set_time_limit(2m)
  tab = open_new_game([
    "I will not pay",
    "please give me one more chance",
    "you will have every penny by Easter",
    "I have one chair left",
    "I beg you",
    "here is two pounds have mercy",
    "the swans never stop",
    "I have the money and it is enclosed",
    "I will pay in full",
  ])
  expect figures(tab).0 == "£14" and figures(tab).1 == 5
  expect tab.has_text(css(".outlook"), "toward ruin")
  for reading in bills.tenth.readings {
    expect not forecast_for(tab, 9, reading.sentences[0]).contains("ruin")
  }

  expect not forecast_for(tab, 9, "here is all I have").contains("ruin")
  tab.click("Mail it")
  expect ending_shown(tab) == "Forgiveness"
}
