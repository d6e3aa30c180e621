import test_tabs { css, open_tab }
import ./helpers/player { fold_to, read_on }
import ./helpers/screen { words_on_paper }

with test_tabs

test "a sentence that was found can be folded again, until the next bill comes" {
  tab = open_tab("/")
  fold_to(tab, 0, "I am so sorry")
  tab.click("Smooth it flat")
  fold_to(tab, 0, "I will not pay")
  expect tab.texts(css(".sentence")) == ["“I am so sorry”", "“I will not pay”"]
  tab.click("“I am so sorry”")
  tab.click("Hint at an insult")
  tab.click("Mail it")
  expect tab.texts(css(".sent-words")) == ["I am so sorry"]
  read_on(tab)
  expect tab.count(css(".sentence, .ringed")) == 0
}

test "a hint and the small print leave the fold alone, and a reload loses the fold and the finds" {
  tab = open_tab("/")
  fold_to(tab, 0, "I am so sorry")
  tab.click("Smooth it flat")
  fold_to(tab, 0, "sorry")
  expect tab.texts(css(".sentence")) == ["“sorry”"]

  tab.click("Hint at a promise")
  expect tab.texts(css(".clue")) == ["Try: I …"] and words_on_paper(tab) == "sorry"

  // The style sheet gives the message a capital, which only Chromium reports.
  expect tab.texts(css(".message"))[0].lower_ascii() == "sorry"
  expect tab.count(css(".strip:nth-child(3) .pleated:nth-child(2) .ringed")) == 1
  expect not tab.is_visible(css(".ringed"))

  tab.click("The small print")
  expect tab.is_visible(css(".small-print"))
  tab.press("escape")
  expect tab.count(css(".small-print")) == 0
  expect tab.texts(css(".clue")) == ["Try: I …"] and words_on_paper(tab) == "sorry"

  tab.reload()
  expect tab.count(css(".phrase span")) == 15 and tab.count(css(".pleated, .clue, .sentence")) == 0
}
