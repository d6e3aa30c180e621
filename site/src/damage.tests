import test_tabs { BrowserTab, css, open_tab, wait }
import ./helpers/games { old_game_folds }
import ./helpers/player { fold_to, play, read_on, send, start_over_and_confirm }
import ./helpers/samples { honest_letters, vouched_letters }
import ./helpers/saves {
  new_game_save, old_game_save, old_game_save_of, open_old_game, open_save, saved_folds,
}
import ./helpers/screen { title_on_desk }
import ./sheet { Fold }

with test_tabs

const unreadable = "Your saved game couldn't be read, so this is a new game."
const none_kept = "Your saved game was damaged. No letters were kept, so this is a new game."

fn notice(tab: BrowserTab) -> Text { tab.texts(css(".damage p")).join("") }

test "a save that loses its third letter says that two were kept, until one is mailed" {
  var folds = old_game_folds(honest_letters[..5])
  folds[2] = Fold {}
  tab = open_save(old_game_save_of(folds))
  for _ in 0..2 {
    expect tab.has_text(css("#heading"), "Bill 3 of 10")
    expect notice(tab) == "Your saved game was damaged. The first 2 letters were kept."
    expect tab.stored(:local, "correspondence") == old_game_save_of(folds)
    tab.reload()
  }

  send(tab, 2, "I regret")
  expect notice(tab) == ""
  tab.reload()
  expect notice(tab) == "" and tab.texts(css(".sent-words")) == ["I regret"]
}

test "a save that can't be read says so, until the notice is dismissed" {
  tab = open_save("oops")
  expect tab.has_text(css("#heading"), "Bill 1 of 10") and notice(tab) == unreadable
  wait(10m)
  fold_to(tab, 0, "sorry")
  expect notice(tab) == unreadable
  tab.click("Dismiss the notice")
  expect notice(tab) == "" and tab.is_focused(css("#heading"))
  expect tab.texts(css(".message")) == ["sorry"]
  expect tab.stored(:local, "correspondence") == "oops"
}

test "wherever a save is damaged, the player is told just when a letter is lost" {
  set_time_limit(12m)
  stray = each("x", "9")
  sound = each(old_game_save(honest_letters[..2]), new_game_save(honest_letters[..2]))
  tab = open_tab("/")
  for at in 0..sound.size {
    damaged = "{sound[..at]}{stray}{sound[at + 1..]}"
    tab.store(:local, "correspondence", damaged)
    tab.reload()
    truthful: List<Text> = match tab.count(css(".pair")) {
      0 => [unreadable, none_kept]
      1 => ["Your saved game was damaged. The first letter was kept."]
      else => [""]
    }

    expect truthful.has(notice(tab))
    expect tab.stored(:local, "correspondence") == damaged
  }
}

test "no save, a sound one and one that was started over bring no notice" {
  tab = open_tab("/")
  expect notice(tab) == "" and tab.stored(:local, "correspondence") is none
  send(tab, 0, "sorry")
  tab.reload()
  expect notice(tab) == ""
  start_over_and_confirm(tab)
  tab.reload()
  expect notice(tab) == ""
}

test "mailing or starting over ends the notice in every tab, and keeps no copy of the save" {
  (damaged, expected) = each(
    ("oops", unreadable),
    ("", unreadable),
    ("\{", unreadable),
    ("\{}", unreadable),
    (`{"folds":[{"pleats":[]}],"replies_read":1}`, none_kept),
    (`{"folds":[{"pleats":[]}],"replies_read":7}`, none_kept),
    (`{"folds":[{"plaits":[{"row":1}]}],"replies_read":1}`, none_kept),
  )
  (tab, other) = (open_save(damaged), open_tab("/"))
  expect notice(tab) == expected and notice(other) == expected
  if each(true, false) {
    send(tab, 0, "sorry")
    expect tab.texts(css(".sent-words")) == ["sorry"]
  } else {
    start_over_and_confirm(tab)
  }

  expect notice(tab) == "" and notice(other) == ""
  tab.reload()
  expect notice(tab) == ""
  expect tab.stored(:local, "correspondence.unread") is none
  expect tab.stored(:local, "correspondence.replaced") is none
}

test "dismissing the notice hides neither new damage, nor the same after a reload" {
  tab = open_save("oops")
  tab.click("Dismiss the notice")
  tab.reload()
  expect notice(tab) == unreadable
  tab.click("Dismiss the notice")
  tab.store(:local, "correspondence", old_game_save_of([Fold {}]))
  expect notice(tab) == none_kept
}

test "putting a reply away, or declining to start over, leaves the notice up" {
  save = old_game_save_of(old_game_folds(["sorry"]) + [Fold {}])
  tab = open_save(save.replace(`"replies_read":2`, `"replies_read":0`))
  read_on(tab)
  tab.click("Start over")
  tab.click("Keep them")
  expect notice(tab) == "Your saved game was damaged. The first letter was kept."
}

test "a tab that shows the notice doesn't erase a game that it hasn't heard of" {
  tab = open_save("oops")
  newer = old_game_save(["sorry"])
  tab.store(:local, "correspondence", newer, is_heard: false)
  start_over_and_confirm(tab)
  expect tab.stored(:local, "correspondence") == newer and notice(tab) == ""
}

test "mailing ends the notice even while the browser's storage is full" {
  tab = open_save("oops")
  tab.set_storage_full(true)
  send(tab, 0, "sorry")
  expect notice(tab) == "" and tab.has_text(css("body"), "couldn't be saved")
}

test "an unreadable save that's too large to copy doesn't stop the next letter being saved" {
  tab = open_save("x".repeat(4_000_000))

  // Asking for a layout moves the test to Chromium, whose storage really fills up.
  expect tab.bounding_box(css(".damage")).height > 0
  send(tab, 0, "sorry")
  expect tab.stored(:local, "correspondence")?.size == new_game_save(["sorry"]).size
}

test "a tab whose save is spoiled while it's open plays on, and saves its letters again" {
  tab = open_old_game(["sorry"])
  tab.store(:local, "correspondence", "oops")
  expect tab.has_text(css("#heading"), "Bill 2 of 10") and notice(tab) == ""
  send(tab, 1, "please")
  expect saved_folds(tab) == old_game_folds(["sorry", "please"])
  expect tab.stored(:local, "correspondence.unread") is none
}

test "a saved pleat that's repeated, or isn't on the bill, doesn't unfold the letter" {
  extra = each(`{"row":4}`, `{"row":99}`, `{"column":-1}`)
  tab = open_tab("/")
  send(tab, 0, "I will pay")
  saved = tab.stored(:local, "correspondence") else panic("nothing was saved")
  edited = saved.replace(`{"row":4}`, `{"row":4},` + extra)
  expect edited != saved
  tab.store(:local, "correspondence", edited)
  tab.reload()
  expect tab.texts(css(".sent-words")) == ["I will pay"]
  expect tab.is_visible("He left it folded.")
  expect tab.texts(css(".entries li")) == ["Debt +£1", "Trust +1"]
}

test "a save loses its letters from the first bill that wouldn't have come" {
  tab = open_tab("/")
  play(tab, vouched_letters + ["spare me", "take two pounds today"])
  sound = tab.stored(:local, "correspondence") else panic("nothing was saved")
  edited = sound.replace(
    `"folds":[{"pleats":[{"row":1},{"row":2},{"row":3},`,
    `"folds":[{"pleats":[{"row":4},{"column":1},`,
  )
  tab.store(:local, "correspondence", edited)
  tab.reload()
  expect tab.is_visible("Letter 1: I will not pay") and title_on_desk(tab) == "FINAL DEMAND"
  expect tab.texts(css(".damage p"))
    == ["Your saved game was damaged. The first 4 letters were kept."]
  expect tab.stored(:local, "correspondence") == edited
}
