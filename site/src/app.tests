import test_tabs { css, open_tab, wait }
import ./helpers/player { fold_to, play, read_on, send, start_over_and_confirm }
import ./helpers/samples { honest_letters, loving_letters }
import ./helpers/saves { open_old_game, saved_folds, saved_letters }
import ./helpers/screen { expect_page_shows }

with test_tabs

test "the message is the phrases that can be seen on the paper" {
  tab = open_tab("/")
  expect tab.count(css(".phrase span")) == 15
  for line in ["row 2", "column 3", "row 4", "row 3"] { tab.click("Pleat {line}") }
  wait(1s)
  expect tab.texts(css(".phrase span")) == ["I", "am", "so", "sorry"]
  expect tab.texts(css(".message")) == ["I am so sorry"]

  tab.click("Pleat row 3")
  expect tab.texts(css(".message")) == ["I am not one penny so sorry"]
}

test "only a sentence that the clerk understands can be mailed, and that's what is sent" {
  tab = open_tab("/")
  expect tab.is_disabled("Mail it")
  fold_to(tab, 0, "I not so")
  expect tab.is_disabled("Mail it")
  tab.click("Smooth it flat")
  send(tab, 0, "I am so sorry")
  expect tab.texts(css(".sent-words")) == ["I am so sorry"]
  expect tab.has_text(css(".reply"), "I have filed it under S.")
  expect tab.texts(css(".entries li")) == ["Debt +£1", "Trust +1", "Fondness +1"]
  expect tab.texts(css(".entries .gain")) == ["Trust +1", "Fondness +1"]
  expect tab.is_visible("He left it folded.") and tab.is_focused(css("#heading"))
}

test "a reply quotes the promise that was broken, and shows the bill unfolded" {
  tab = open_tab("/")
  play(tab, ["I will pay"])
  send(tab, 1, "please give me two pounds")
  expect tab.has_text(css(".reply"), "On 3rd October you wrote “I will pay”. I repeated that")
  expect tab.has_text(css(".reply"), "what you were hiding")
  expect tab.texts(css(".entries li"))
    == ["Debt +£2", "Trust −1", "Fondness −1", "Trust −3", "Fondness −2"]
  expect tab.texts(css(".creased mark")) == ["please", "give me", "two pounds"]
  expect tab.has_text(css(".pencilled"), "vulture") and tab.is_visible("To the Debtor,")
}

test "a reload keeps an unread reply, and the next bill arrives flat" {
  tab = open_tab("/")
  send(tab, 0, "I will pay")
  tab.reload()
  read_on(tab)
  tab.reload()
  expect tab.has_text(css("#heading"), "Bill 2 of 10") and tab.is_disabled("Smooth it flat")
}

test "a bill that's answered in one tab can't be answered again in another" {
  (first, second) = (open_tab("/"), open_tab("/"))
  fold_to(second, 0, "I will not pay")
  send(first, 0, "I will pay")
  expect second.texts(css(".sent-words")) == ["I will pay"]
  read_on(first)
  expect second.has_text(css("#heading"), "Bill 2 of 10") and second.is_disabled("Smooth it flat")
}

test "a tab that hasn't heard of another's letter doesn't mail its fold on the next bill" {
  other = open_tab("/", browser: "other")
  play(other, ["I will pay"])
  tab = open_tab("/")

  // On the second bill, these pleats would say "two pounds enclosed".
  fold_to(tab, 0, "not one penny")
  tab.store(:local, "correspondence", other.stored(:local, "correspondence"), is_heard: false)
  tab.click("Mail it")
  expect tab.has_text(css("#heading"), "Bill 2 of 10") and tab.is_disabled("Smooth it flat")
}

test "a tab that hasn't heard of a new game doesn't mail into it on the old one's forecast" {
  other = open_tab("/", browser: "other")
  play(other, ["I will pay"])
  tab = open_tab("/")
  play(tab, ["I will not pay"])
  fold_to(tab, 1, "your letter is a lovely thing")
  tab.store(:local, "correspondence", other.stored(:local, "correspondence"), is_heard: false)
  expect tab.texts(css(".advice")) == ["Mr. Pell will take this as an endearment."]
  tab.click("Mail it")
  expect saved_folds(tab) == saved_folds(other)
  expect tab.has_text(css(".advice"), "It strains your promise to pay.")
  expect tab.has_text(css("body"), "That wasn't mailed")

  // Now the player has been warned, and may mail it after all.
  wait(10s)
  tab.click("Mail it")
  expect tab.texts(css(".sent-words")) == ["your letter is a lovely thing"]
  expect not tab.has_text(css("body"), "That wasn't mailed")
}

test "a tab that hasn't heard of a new game doesn't put that game's reply away unread" {
  other = open_tab("/", browser: "other")
  send(other, 0, "I am so sorry")
  tab = open_tab("/")
  send(tab, 0, "I will pay")
  tab.store(:local, "correspondence", other.stored(:local, "correspondence"), is_heard: false)
  read_on(tab)
  expect tab.texts(css(".sent-words")) == ["I am so sorry"]
}

test "a tab that hasn't heard of a new game doesn't erase it in place of the old one" {
  other = open_tab("/", browser: "other")
  play(other, ["I am so sorry", "please"])
  tab = open_tab("/")
  send(tab, 0, "I will pay")
  tab.store(:local, "correspondence", other.stored(:local, "correspondence"), is_heard: false)
  start_over_and_confirm(tab)
  expect saved_folds(tab) == saved_folds(other)
  expect tab.count(css(".pair")) == 2 and tab.has_text(css("body"), "Nothing was erased")
}

test "play goes on while the browser's storage is full, and is saved once there's room" {
  tab = open_tab("/")
  play(tab, ["I will pay"])
  tab.set_storage_full(true)
  send(tab, 1, "two pounds")
  read_on(tab)
  send(tab, 2, "I regret")
  expect tab.has_text(css("body"), "couldn't be saved") and saved_folds(tab).size == 1
  tab.set_storage_full(false)
  read_on(tab)
  tab.reload()
  expect tab.has_text(css("#heading"), "Bill 4 of 10")
}

test "a damaged save starts a new game" {
  tab = open_tab("/")
  tab.store(:local, "correspondence", each("\{", `{"folds":[{"pleats":[]}],"replies_read":7}`))
  tab.reload()
  send(tab, 0, "sorry")
  expect tab.texts(css(".sent-words")) == ["sorry"]
}

test "a saved pleat that's repeated, or isn't on the bill, doesn't unfold the letter" {
  extra = each(`{"row":4}`, `{"row":99}`, `{"column":-1}`)
  tab = open_tab("/")
  send(tab, 0, "I will pay")
  saved = tab.stored(:local, "correspondence") else panic("nothing was saved")
  edited = saved.replace(`{"row":4}`, `{"row":4},` + extra)
  expect edited != saved
  tab.store(:local, "correspondence", edited)
  tab.reload()
  expect tab.texts(css(".sent-words")) == ["I will pay"]
  expect tab.is_visible("He left it folded.")
  expect tab.texts(css(".entries li")) == ["Debt +£1", "Trust +1"]
}

test "starting over asks first" {
  tab = open_tab("/")
  expect tab.is_disabled("Start over")
  send(tab, 0, "I will pay")
  tab.click("Start over")
  tab.click("Keep them")
  expect tab.count(css(".pair")) == 1
  start_over_and_confirm(tab)
  tab.reload()
  expect tab.count(css(".pair")) == 0 and tab.has_text(css("#heading"), "Bill 1 of 10")
}

const not_erased = "Nothing was erased, because the game has moved on in another tab."

test "a question that's left open doesn't erase a new game that another tab has begun" {
  (first, second) = (open_old_game(honest_letters), open_tab("/"))
  first.click("Run up another debt")
  start_over_and_confirm(second)
  send(second, 0, "I will pay")
  first.click("Let them go")
  expect first.has_text(css("body"), not_erased)
  for tab in [first, second] {
    tab.reload()
    expect tab.texts(css(".sent-words")) == ["I will pay"]
  }
}

test "nor does it erase a letter that another tab has since added" {
  (first, second) = (open_old_game(honest_letters[..2]), open_tab("/"))
  first.click("Start over")
  send(second, 2, "I regret")
  first.click("Let them go")
  expect first.has_text(css("body"), not_erased)
  for tab in [first, second] {
    tab.reload()
    expect tab.count(css(".pair")) == 3 and tab.texts(css(".sent-words")) == ["I regret"]
  }
}

test "it still erases the game if another tab has only put a reply away, or done nothing" {
  (first, second) = (open_tab("/"), open_tab("/"))
  send(first, 0, "I will pay")
  first.click("Start over")
  if each(true, false) { read_on(second) }
  first.click("Let them go")
  expect saved_letters(first) == [] and not first.has_text(css("body"), not_erased)
}

test "the small print gives the terms of each ending" {
  tab = open_tab("/")
  tab.click("The small print")
  expect tab.has_text(
    css(".small-print"),
    "fondness of 8, trust of 5 and an endearment or an invitation",
  )
  expect tab.has_text(css(".small-print"), "vouches for £2 for each mark of trust")
  tab.click("Close")
  expect tab.count(css(".small-print")) == 0
}

test "the small print gives the interest, and what keeps, strains and breaks each promise" {
  tab = open_tab("/")
  tab.click("The small print")
  expect tab.has_text(
    css(".small-print"),
    "Each letter adds £1 of interest, except that a payment takes £2 off, a plea adds nothing and "
      + "an insult adds £2.",
  )
  expect tab.texts(css(".bindings li")) == [
    "A promise binds you to pay. You keep your word with a payment. You strain it with a promise, "
      + "an invitation or an endearment, and break it with an insult. On the tenth bill, a plea "
      + "strains it too, since there's no later letter.",
    "An apology binds you to mend your ways. You keep your word with a payment. You strain it "
      + "with an apology, and break it with an insult.",
    "An invitation binds you to keep him company. You keep your word with an invitation or an "
      + "endearment. You strain it with a plea, and break it with an insult.",
  ]
}

test "the small print says what each meaning does to trust and fondness" {
  tab = open_tab("/")
  tab.click("The small print")
  expect tab.texts(css(".regard li")) == [
    "An apology raises trust by 1 and raises fondness by 1.",
    "A promise raises trust by 1.",
    "A payment changes neither trust nor fondness.",
    "A plea raises fondness by 1.",
    "An invitation raises fondness by 2.",
    "An endearment raises fondness by 2.",
    "An insult lowers trust by 1 and lowers fondness by 1.",
  ]
}

test "the small print gives the four rules, and says if this game is too old for them" {
  is_old = each(false, true)
  tab = if is_old { open_old_game(["sorry"]) } else { open_tab("/") }
  tab.click("The small print")
  expect tab.texts(css(".post li")) == [
    "If that letter was an insult, or strained or broke a promise, the threat comes.",
    "If fondness is 6 or more, the private note comes.",
    "If that letter was a payment, or you owe no more than he'd vouch for, the courtesy comes.",
    "Otherwise the threat comes.",
  ]
  expect tab.has_text(css(".small-print"), "This game was begun before those rules") == is_old
}

test "a reply can't be put away within the time of a double click" {
  tab = open_tab("/")
  send(tab, 0, "I will pay")
  wait(300ms)
  expect tab.is_disabled("Open the next bill")
  wait(300ms)
  expect tab.is_enabled("Open the next bill")
}

test "a bill can be answered from the keyboard" {
  tab = open_tab("/")
  for line in ["column 2", "column 3", "row 5"] { tab.press_in("Pleat {line}", "space") }
  tab.press("tab")
  tab.press("tab")
  tab.press("enter")
  expect tab.texts(css(".sent-words")) == ["I will not pay"]
}

test "clicking at random in the middle of a game keeps the page true to the saved letters" {
  set_time_limit(2m)
  tab = open_tab("/")
  play(tab, loving_letters[..3])
  for _ in 0..20 {
    before = saved_letters(tab)
    tab.run_random_steps(4)
    after = saved_letters(tab)
    expect_page_shows(tab, after)

    // Four steps are enough to start over, but too few to mail a letter afterward.
    expect after.is_empty() or (after.size >= before.size and after[..before.size] == before)
  }

  expect tab.count(css(".flock li")) == 10
}
