import test_tabs { css, open_tab, wait }
import ./helpers/player { play, send }
import ./helpers/samples { loving_letters }
import ./helpers/saves { saved_letters }
import ./helpers/screen { expect_page_shows }

with test_tabs

test "a reply can't be put away within the time of a double click" {
  tab = open_tab("/")
  send(tab, 0, "I will pay")
  wait(300ms)
  expect tab.is_disabled("Open the next bill")
  wait(300ms)
  expect tab.is_enabled("Open the next bill")
}

test "clicking at random in the middle of a game keeps the page true to the saved letters" {
  set_time_limit(2m)
  tab = open_tab("/")
  play(tab, loving_letters[..3])
  for _ in 0..20 {
    before = saved_letters(tab)
    tab.run_random_steps(4)
    after = saved_letters(tab)
    expect_page_shows(tab, after)

    // Four steps are enough to start over, but too few to mail a letter afterward.
    expect after.is_empty() or (after.size >= before.size and after[..before.size] == before)
  }

  expect tab.count(css(".flock li")) == 10
}
