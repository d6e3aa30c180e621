import test_tabs { css, open_tab }
import ./helpers/player { fold_to, play }
import ./helpers/screen { bill_in_dialog }

with test_tabs

test "each exchange adds a pair of swans, in the color of its meaning" {
  tab = open_tab("/")
  expect tab.count(css(".pair")) == 0 and tab.count(css(".unsent")) == 10
  play(tab, ["I will pay", "please"])
  expect tab.count(css(".pair")) == 2 and tab.count(css(".unsent")) == 8
  expect tab.name_of(css(".pair.as-promise")) == "Letter 1: I will pay"
  expect tab.name_of(css(".pair.as-plea")) == "Letter 2: please"
}

test "a swan opens its exchange as it was then, and the bill in hand keeps its fold" {
  tab = open_tab("/")
  play(tab, ["I will pay", "please give me two pounds"])
  fold_to(tab, 2, "I regret nothing")
  tab.click("Letter 1: I will pay")
  expect tab.texts(css("dialog .sent-words")) == ["I will pay"]
  expect tab.texts(css("dialog .greeting")) == ["Dear Account 417,"]
  tab.click("Set it back on the water")
  expect tab.count(css("dialog .reply")) == 0
  expect tab.texts(css(".message")) == ["I regret nothing"]
}

test "a swan shows its bill as it was folded, and the pencil only if he saw it" {
  tab = open_tab("/")
  play(tab, ["I will pay", "two pounds"])
  tab.click("Letter 1: I will pay")
  expect bill_in_dialog(tab) == ("A POLITE REMINDER", "I will pay")
  expect tab.count(css("dialog .creased span")) == 12 and tab.count(css("dialog .pencilled")) == 0
  tab.click("Set it back on the water")
  tab.click("Letter 2: two pounds")
  expect bill_in_dialog(tab) == ("SECOND NOTICE", "two pounds")
  expect tab.has_text(css("dialog .pencilled"), "vulture")
}
