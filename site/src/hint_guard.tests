import test_tabs { BrowserTab, css, open_blank_tab, wait }
import ./bills
import ./helpers/player { fold_to, make_fold, smooth_flat }
import ./helpers/saves { saved_letters, turn_to }

with test_tabs

fn middle_of(tab: BrowserTab, target: Str) -> Spot {
  box = tab.bounding_box(target)
  Spot { x: box.x + box.width / 2.0, y: box.y + box.height / 2.0 }
}

fn scrolled(tab: BrowserTab) -> F64 { -tab.bounding_box(css(".room")).y }

fn tap_at(tab: BrowserTab, spot: Spot) {
  tab.finger_down(css(".room"), spot.x, spot.y + scrolled(tab))
  tab.finger_up()
}

fn scroll_to(tab: BrowserTab, top: F64) {
  tab.scroll_by(css(".reading"), 0.0, top - scrolled(tab))
  expect (scrolled(tab) - top).abs() < 1.0
}

fn open_touch_screen(width: Int, height: Int) -> BrowserTab {
  tab = open_blank_tab()
  tab.add_touch_screen()
  tab.set_reduced_motion(true)
  tab.resize(width, height)
  tab.visit("/")
  tab
}

fn open_at_insult(top: F64, width: Int = 390, height: Int = 660) -> BrowserTab {
  tab = open_touch_screen(width, height)
  fold_to(tab, 0, "I will not pay")
  scroll_to(tab, top)
  tab
}

fn expect_insult_unsent(tab: BrowserTab) {
  expect saved_letters(tab) == [] and tab.texts(css(".message")) == ["I will not pay"]
}

test "with every row in view, each tap on a Hint gives the next phrase, and the page is still" {
  set_time_limit(2m)
  (width, height) = each((390, 660), (360, 640), (375, 553), (412, 780))
  (meaning, second) = each(("a promise", "Try: I will …"), ("an apology", "Try: I am …"))
  tab = open_at_insult(290.0, width: width, height: height)
  spot = middle_of(tab, "Hint at {meaning}")
  tap_at(tab, spot)
  expect tab.texts(css(".clue")) == ["Try: I …"]
  wait(1s)
  tap_at(tab, spot)
  expect_insult_unsent(tab)
  expect tab.texts(css(".clue")) == [second] and scrolled(tab) == 290.0
}

test "a Hint brings a hidden row into view, and a second tap there does nothing" {
  tab = open_at_insult(420.0)
  spot = middle_of(tab, "Hint at a promise")
  tap_at(tab, spot)
  expect tab.texts(css(".ringed")) == ["I"] and tab.bounding_box(css(".paper")).y >= 0.0
  wait(1s)
  tap_at(tab, spot)
  expect_insult_unsent(tab)
  tap_at(tab, middle_of(tab, "Mail it"))
  expect tab.texts(css(".sent-words")) == ["I will not pay"]
}

test "what comes under the finger can be pressed elsewhere at once, and there after a pause" {
  tab = open_at_insult(420.0)
  spot = middle_of(tab, "Hint at a promise")
  tap_at(tab, spot)

  // This puts Mail under that spot.
  scroll_to(tab, scrolled(tab) + middle_of(tab, "Mail it").y - spot.y)
  wait(1900ms)
  tap_at(tab, spot)
  expect_insult_unsent(tab)
  if each(true, false) {
    tap_at(tab, Spot { ..spot, x: spot.x + 50.0 })
  } else {
    wait(2100ms)
    tap_at(tab, spot)
  }

  expect tab.texts(css(".sent-words")) == ["I will not pay"]
}

fn shows_whole(tab: BrowserTab, target: Str, height: Int) -> Bool {
  tab.bounding_boxes(target).all(box => 0.0 <= box.y and box.y + box.height <= F64(height))
}

// Every button that can change the fold is there, since a sentence of each meaning has been found.
test "however the page is scrolled, tapping on where a Hint was only ever asks for hints" {
  set_time_limit(8m)
  (width, height) = each((390, 660), (660, 390), (820, 1000), (1280, 480))
  bill = bills.chosen(each(0, 3), :ordinary)
  tab = open_touch_screen(width, height)
  turn_to(tab, bill)
  for meaning in bill.meanings() {
    smooth_flat(tab)
    make_fold(tab, bill.best_fold(meaning) else panic("it has no fold"))
  }

  (letters, message) = (saved_letters(tab), tab.texts(css(".message")))
  furthest = tab.bounding_box(css(".room")).height.to_int_clamped(height, 700 + height) - height
  var tried = 0
  for top in 0..=furthest by 35 {
    for meaning in bill.meanings() {
      scroll_to(tab, F64(top))
      button = "Hint at {meaning.label}"
      if not shows_whole(tab, button, height) { continue }
      tried += 1
      (spot, had_rows) = (middle_of(tab, button), shows_whole(tab, css(".phrase"), height))
      phrases = bill.sheet.visible(bill.best_fold(meaning) else panic("it has no fold"))
      for taps in 1..=3 {
        tap_at(tab, spot)
        expect saved_letters(tab) == letters and tab.texts(css(".message")) == message
        expect shows_whole(tab, css(".phrase"), height)
        if had_rows {
          words = phrases[..taps].map(phrase => phrase.words).join(" ")
          expect tab.has_text(css(".clue"), "Try: {words}") and scrolled(tab) == F64(top)
        }

        wait(1500ms)
      }

      wait(1s)
    }
  }

  expect tried >= bill.meanings().size
}
