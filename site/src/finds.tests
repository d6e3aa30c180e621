import test_tabs { BrowserTab, css, open_blank_tab, wait }
import ./helpers { fold_to, saved_letters }

with test_tabs

// A place on the screen, which stays where it is however the page moves under it.
data Spot { x: F64, y: F64 }

fn middle_of(tab: BrowserTab, target: Str) -> Spot {
  box = tab.bounding_box(target)
  Spot { x: box.x + box.width / 2.0, y: box.y + box.height / 2.0 }
}

fn scrolled(tab: BrowserTab) -> F64 { -tab.bounding_box(css(".room")).y }

fn tap_at(tab: BrowserTab, spot: Spot) {
  tab.finger_down(css(".room"), spot.x, spot.y + scrolled(tab))
  tab.finger_up()
}

fn scroll_to(tab: BrowserTab, top: F64) {
  tab.scroll_by(css(".reading"), 0.0, top - scrolled(tab))
  expect (scrolled(tab) - top).abs() < 1.0
}

fn open_touch_screen(width: Int, height: Int) -> BrowserTab {
  tab = open_blank_tab()
  tab.add_touch_screen()
  tab.set_reduced_motion(true)
  tab.resize(width, height)
  tab.visit("/")
  tab
}

fn open_at_insult(top: F64, width: Int = 390, height: Int = 660) -> BrowserTab {
  tab = open_touch_screen(width, height)
  fold_to(tab, 0, "I will not pay")
  scroll_to(tab, top)
  tab
}

fn expect_insult_unsent(tab: BrowserTab) {
  expect saved_letters(tab) == [] and tab.texts(css(".message")) == ["I will not pay"]
}

test "with every row in view, each tap on a Hint gives the next phrase, and the page is still" {
  set_time_limit(2m)
  (width, height) = each((390, 660), (360, 640), (375, 553), (412, 780))
  (meaning, second) = each(("a promise", "Try: I will …"), ("an apology", "Try: I am …"))
  tab = open_at_insult(290.0, width: width, height: height)
  spot = middle_of(tab, "Hint at {meaning}")
  tap_at(tab, spot)
  expect tab.texts(css(".clue")) == ["Try: I …"]
  wait(1s)
  tap_at(tab, spot)
  expect_insult_unsent(tab)
  expect tab.texts(css(".clue")) == [second] and scrolled(tab) == 290.0
}

test "a Hint brings a hidden row into view, and a second tap there does nothing" {
  tab = open_at_insult(420.0)
  spot = middle_of(tab, "Hint at a promise")
  tap_at(tab, spot)
  expect tab.texts(css(".ringed")) == ["I"] and tab.bounding_box(css(".paper")).y >= 0.0
  wait(1s)
  tap_at(tab, spot)
  expect_insult_unsent(tab)
  tap_at(tab, middle_of(tab, "Mail it"))
  expect tab.texts(css(".sent-words")) == ["I will not pay"]
}
