import test_tabs { css, open_tab, wait }
import ./helpers/player { play, read_on, send }
import ./helpers/samples { loving_letters }
import ./helpers/saves { saved_letters }
import ./helpers/screen { expect_page_shows, figures }

with test_tabs

test "the first letter comes out just as README.md shows it" {
  tab = open_tab("/")
  expect tab.texts(css(".phrase span")).chunks(3).map(row => row.join(" | ")) == [
    "I | am | writing about your debt",
    "will | you kindly | settle it",
    "not | one penny | has reached us",
    "pay | twelve pounds | to this office",
    "so | sorry | to trouble you",
  ]

  for line in ["row 3", "row 5", "column 2", "column 3"] { tab.click("Pleat {line}") }
  expect tab.texts(css(".message, .advice"))
    == ["I will pay", "Mr. Pell will take this as a promise. It binds you to pay."]

  tab.click("Mail it")
  expect tab.texts(css(".greeting, .paragraph p, .signature")) == [
    "Dear Account 417,",
    "Your undertaking is received, as is our own stationery. Most people supply their own. I have "
      + "stood it on the inkwell, where it can remind us both.",
    "A. Pell",
  ]
  expect tab.has_text(css(".farewell"), "Your obedient servant,")
  expect tab.texts(css(".entries li")) == ["Debt +£1", "Trust +1"]
  expect figures(tab) == ("£13", 4, 0) and tab.texts(css(".vouched")) == ["£8"]
  expect tab.texts(css(".promises strong")) == ["to pay"]
  expect tab.texts(css(".outlook")) == ["This is drifting toward ruin. Owe less, or win him over."]
  read_on(tab)
  expect tab.has_text(css("#heading"), "Bill 2 of 10")
}

test "a reply can't be put away within the time of a double click" {
  tab = open_tab("/")
  send(tab, 0, "I will pay")
  wait(300ms)
  expect tab.is_disabled("Open the next bill")
  wait(300ms)
  expect tab.is_enabled("Open the next bill")
}

test "clicking at random in the middle of a game keeps the page true to the saved letters" {
  set_time_limit(2m)
  tab = open_tab("/")
  play(tab, loving_letters[..3])
  for _ in 0..20 {
    before = saved_letters(tab)
    tab.run_random_steps(4)
    after = saved_letters(tab)
    expect_page_shows(tab, after)

    // Four steps are enough to start over, but too few to mail a letter afterward.
    expect after.is_empty() or (after.size >= before.size and after[..before.size] == before)
  }

  expect tab.count(css(".flock li")) == 10
}
