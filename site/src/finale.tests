import test_tabs { css }
import ./helpers/games { old_game_bills }
import ./helpers/samples { faithless_letters, honest_letters, loving_letters }
import ./helpers/saves { play_old_game }

with test_tabs

test "ten letters end the story, with twenty swans on the river" {
  set_time_limit(2m)
  (letters, heading, debt) = each(
    (honest_letters, "Forgiveness", "£9 "),
    (loving_letters, "Romance", "£16 "),
    (faithless_letters, "Ruin", "£24 "),
  )
  tab = play_old_game(letters)
  expect tab.texts(css("#heading")) == [heading] and tab.has_text(css(".finale"), debt)
  expect tab.texts(css(".collected span")) == letters
  expect tab.texts(css(".collected cite")) == old_game_bills.map(bill => bill.title)
  expect tab.is_visible("Closed") and tab.count(css(".outlook")) == 0
  expect tab.count(css(".pair .bobbing")) == 20 and tab.count(css(".unsent")) == 0

  tab.click("Run up another debt")
  tab.click("Let them go")
  expect tab.has_text(css("#heading"), "Bill 1 of 10") and tab.texts(css(".debt")) == ["£12"]
}
