import test_tabs { css }
import ./bills
import ./helpers

with test_tabs

test "ten letters end the story, with twenty swans on the river" {
  set_time_limit(2m)
  (letters, heading, debt) = each(
    (helpers.honest_letters, "Forgiveness", "£9 "),
    (helpers.loving_letters, "Romance", "£16 "),
    (helpers.faithless_letters, "Ruin", "£24 "),
  )
  tab = helpers.play_old_game(letters)
  expect tab.texts(css("#heading")) == [heading] and tab.has_text(css(".finale"), debt)
  expect tab.texts(css(".collected span")) == letters
  expect tab.texts(css(".collected cite")) == bills.fixed.map(bill => bill.title)
  expect tab.is_visible("Closed") and tab.count(css(".outlook")) == 0
  expect tab.count(css(".pair .bobbing")) == 20 and tab.count(css(".unsent")) == 0

  tab.click("Run up another debt")
  tab.click("Let them go")
  expect tab.has_text(css("#heading"), "Bill 1 of 10") and tab.texts(css(".debt")) == ["£12"]
}
