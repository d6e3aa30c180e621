import test_tabs { css, open_tab }
import ./helpers/games { old_game_bills }
import ./helpers/player { play, read_on, send }
import ./helpers/samples { faithless_letters, honest_letters, loving_letters, tender_letters }
import ./helpers/saves { play_old_game }

with test_tabs

test "ten letters end the story, with twenty swans on the river" {
  set_time_limit(2m)
  (letters, heading, debt) = each(
    (honest_letters, "Forgiveness", "£9 "),
    (loving_letters, "Romance", "£16 "),
    (faithless_letters, "Ruin", "£24 "),
  )
  tab = play_old_game(letters)
  expect tab.texts(css("#heading")) == [heading] and tab.has_text(css(".finale"), debt)
  expect tab.texts(css(".collected span")) == letters
  expect tab.texts(css(".collected cite")) == old_game_bills.map(bill => bill.title)
  expect tab.is_visible("Closed") and tab.count(css(".outlook")) == 0
  expect tab.count(css(".pair .bobbing")) == 20 and tab.count(css(".unsent")) == 0

  tab.click("Run up another debt")
  tab.click("Let them go")
  expect tab.has_text(css("#heading"), "Bill 1 of 10") and tab.texts(css(".debt")) == ["£12"]
}

test "the ending waits until the last reply is put away, even after a reload" {
  set_time_limit(2m)
  tab = open_tab("/")
  play(tab, tender_letters[..9])
  send(tab, 9, "I love you")
  tab.reload()
  expect tab.texts(css(".signature")) == ["Ambrose"] and tab.is_visible("Closed")
  expect tab.count(css(".sky-night")) == 1 and tab.count(css(".finale")) == 0

  read_on(tab, button: "Wait for the knock")
  expect tab.texts(css("#heading")) == ["Romance"] and tab.count(css(".sky-romance")) == 1
  expect tab.has_text(css(".finale"), "your £16 under Acts of God")
}
