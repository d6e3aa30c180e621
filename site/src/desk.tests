import test_tabs { BoundingBox, css, open_tab, wait }
import ./helpers/player { fold_to, send }
import ./helpers/saves { turn_to }

with test_tabs

test "the message is the phrases that can be seen on the paper" {
  tab = open_tab("/")
  expect tab.count(css(".phrase span")) == 15
  for line in ["row 2", "column 3", "row 4", "row 3"] { tab.click("Pleat {line}") }
  wait(1s)
  expect tab.texts(css(".phrase span")) == ["I", "am", "so", "sorry"]
  expect tab.texts(css(".message")) == ["I am so sorry"]

  tab.click("Pleat row 3")
  expect tab.texts(css(".message")) == ["I am not one penny so sorry"]
}

test "only a sentence that the clerk understands can be mailed, and that's what is sent" {
  tab = open_tab("/")
  expect tab.is_disabled("Mail it")
  fold_to(tab, 0, "I not so")
  expect tab.is_disabled("Mail it")
  tab.click("Smooth it flat")
  send(tab, 0, "I am so sorry")
  expect tab.texts(css(".sent-words")) == ["I am so sorry"]
  expect tab.has_text(css(".reply"), "I have filed it under S.")
  expect tab.texts(css(".entries li")) == ["Debt +£1", "Trust +1", "Fondness +1"]
  expect tab.texts(css(".entries .gain")) == ["Trust +1", "Fondness +1"]
  expect tab.is_visible("He left it folded.") and tab.is_focused(css("#heading"))
}

test "a bill can be answered from the keyboard" {
  tab = open_tab("/")
  for line in ["column 2", "column 3", "row 5"] { tab.press_in("Pleat {line}", "space") }
  tab.press("tab")
  tab.press("tab")
  tab.press("enter")
  expect tab.texts(css(".sent-words")) == ["I will not pay"]
}

const phone_width = 390
const phone_height = 660

fn is_in_view(box: BoundingBox) -> Bool {
  0.0 <= box.x
    and box.x + box.width <= F64(phone_width)
    and 0.0 <= box.y
    and box.y + box.height <= F64(phone_height)
}

test "on a phone, each bill fits with its pleat count, and a hint leaves its rings in view" {
  set_time_limit(3m)
  bill = bills.all[each(0..bills.all.size)]
  tab = open_tab("/")
  tab.resize(phone_width, phone_height)
  turn_to(tab, bill)
  wait(1s)

  // They fit even as the bill arrives, below the river.
  expect is_in_view(tab.bounding_box(css(".paper")))
    and is_in_view(tab.bounding_box(css(".pleat-count")))
  expect tab.texts(css(".pleat-count"))
    == ["This paper holds {bill.holds_pleats} pleats, and you have made 0."]
  expect not tab.overflows_horizontally(css("html"))
  panels = tab.bounding_boxes(css(".phrase"))
  for i, words in tab.bounding_boxes(css(".phrase span")) {
    expect words.height <= panels[i].height
  }

  for meaning in bill.meanings() {
    tab.hover("The small print")
    expect not is_in_view(tab.bounding_box(css(".paper")))
    button = "Hint at {meaning.label}"
    while tab.is_enabled(button) {
      tab.click(button)
      rings = tab.bounding_boxes(css(".ringed"))
      expect not rings.is_empty() and rings.all(is_in_view)

      // The next Hint can be pressed, and its words read, without scrolling.
      expect tab.bounding_boxes(css(".paper, .pleat-count, .offer, .clue")).all(is_in_view)
    }
  }

  tab.click("Pleat row 2")
  expect tab.has_text(css(".pleat-count"), "you have made 1.")
}
