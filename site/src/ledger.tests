import test_tabs { css, open_tab }
import ./helpers/player { play }
import ./helpers/samples { honest_letters, loving_letters }
import ./helpers/saves { play_old_game }

with test_tabs

test "a new account owes twelve pounds, and has promised nothing" {
  tab = open_tab("/")
  expect tab.texts(css(".debt, .vouched")) == ["£12", "£6"]
  expect tab.is_visible("Nothing that he's still waiting on.")
  expect tab.has_text(css(".outlook"), "ruin")
}

test "the ledger follows the letters, and lists only the promises that are open" {
  tab = open_tab("/")
  play(tab, loving_letters[..5])
  expect tab.texts(css(".debt, .vouched")) == ["£14", "£10"]
  expect tab.texts(css(".promises strong")) == ["to mend your ways", "to keep him company"]
  expect tab.texts(css(".promises small"))
    == ["“I regret this delay”, 14th November", "“will you have dinner with me”, 21st December"]
}

test "a kept promise shows in the marks, and turns the outlook" {
  tab = play_old_game(honest_letters[..5])
  expect tab.count(css("[aria-label='Trust: 10 of 10'] .earned")) == 10
  expect tab.count(css("[aria-label='Fondness: 1 of 10'] .earned")) == 1
  expect tab.has_text(css(".outlook"), "forgiveness")
}
