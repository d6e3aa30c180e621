import test_tabs { css, open_tab, wait }
import ./helpers/player { fold_to, play, send }
import ./helpers/samples { loving_letters }
import ./helpers/saves { saved_letters }
import ./helpers/screen { expect_page_shows }

with test_tabs

test "the message is the phrases that can be seen on the paper" {
  tab = open_tab("/")
  expect tab.count(css(".phrase span")) == 15
  for line in ["row 2", "column 3", "row 4", "row 3"] { tab.click("Pleat {line}") }
  wait(1s)
  expect tab.texts(css(".phrase span")) == ["I", "am", "so", "sorry"]
  expect tab.texts(css(".message")) == ["I am so sorry"]

  tab.click("Pleat row 3")
  expect tab.texts(css(".message")) == ["I am not one penny so sorry"]
}

test "only a sentence that the clerk understands can be mailed, and that's what is sent" {
  tab = open_tab("/")
  expect tab.is_disabled("Mail it")
  fold_to(tab, 0, "I not so")
  expect tab.is_disabled("Mail it")
  tab.click("Smooth it flat")
  send(tab, 0, "I am so sorry")
  expect tab.texts(css(".sent-words")) == ["I am so sorry"]
  expect tab.has_text(css(".reply"), "I have filed it under S.")
  expect tab.texts(css(".entries li")) == ["Debt +£1", "Trust +1", "Fondness +1"]
  expect tab.texts(css(".entries .gain")) == ["Trust +1", "Fondness +1"]
  expect tab.is_visible("He left it folded.") and tab.is_focused(css("#heading"))
}

test "a reply can't be put away within the time of a double click" {
  tab = open_tab("/")
  send(tab, 0, "I will pay")
  wait(300ms)
  expect tab.is_disabled("Open the next bill")
  wait(300ms)
  expect tab.is_enabled("Open the next bill")
}

test "a bill can be answered from the keyboard" {
  tab = open_tab("/")
  for line in ["column 2", "column 3", "row 5"] { tab.press_in("Pleat {line}", "space") }
  tab.press("tab")
  tab.press("tab")
  tab.press("enter")
  expect tab.texts(css(".sent-words")) == ["I will not pay"]
}

test "clicking at random in the middle of a game keeps the page true to the saved letters" {
  set_time_limit(2m)
  tab = open_tab("/")
  play(tab, loving_letters[..3])
  for _ in 0..20 {
    before = saved_letters(tab)
    tab.run_random_steps(4)
    after = saved_letters(tab)
    expect_page_shows(tab, after)

    // Four steps are enough to start over, but too few to mail a letter afterward.
    expect after.is_empty() or (after.size >= before.size and after[..before.size] == before)
  }

  expect tab.count(css(".flock li")) == 10
}
