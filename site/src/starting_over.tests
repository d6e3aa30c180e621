import test_tabs { css }
import ./helpers/samples { tender_letters }
import ./helpers/saves { open_new_game }

with test_tabs

test "Escape puts the question away, with no warning, and keeps the game" {
  tab = open_new_game(tender_letters)
  tab.click("Run up another debt")
  expect tab.is_visible("Start again from the first bill?")
  tab.press("escape")
  expect not tab.is_visible("Start again from the first bill?")
  expect not tab.has_text(css("body"), "Nothing was erased")
  tab.reload()
  expect tab.texts(css("#heading")) == ["Romance"]
  expect tab.texts(css(".collected span")) == tender_letters
}
