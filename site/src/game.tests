import test_tabs { css, open_tab }
import ./helpers/player { play, read_on, send }
import ./helpers/saves { saved_folds }

with test_tabs

test "a letter is saved as its pleats in the order that they were made, its kind and its mark" {
  tab = open_tab("/")
  for line in ["row 3", "row 5", "column 2", "column 3"] { tab.click("Pleat {line}") }
  tab.click("Mail it")
  expect tab.texts(css(".sent-words")) == ["I will pay"]
  expect tab.stored(:local, "correspondence")
    == `{"folds":[{"pleats":[{"row":2},{"row":4},{"column":1},{"column":2}],`
      + `"kind":"ordinary","has_payment_rule":true}],"replies_read":0}`
}

test "a reload keeps an unread reply, and the next bill arrives flat" {
  tab = open_tab("/")
  send(tab, 0, "I will pay")
  tab.reload()
  read_on(tab)
  tab.reload()
  expect tab.has_text(css("#heading"), "Bill 2 of 10") and tab.is_disabled("Smooth it flat")
}

test "play goes on while the browser's storage is full, and is saved once there's room" {
  tab = open_tab("/")
  play(tab, ["I will pay"])
  tab.set_storage_full(true)
  send(tab, 1, "two pounds")
  read_on(tab)
  send(tab, 2, "I regret")
  expect tab.has_text(css("body"), "couldn't be saved") and saved_folds(tab).size == 1
  tab.set_storage_full(false)
  read_on(tab)
  tab.reload()
  expect tab.has_text(css("#heading"), "Bill 4 of 10")
}
