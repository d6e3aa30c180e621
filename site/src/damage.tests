import test_tabs { BrowserTab, css, open_tab }
import ./helpers { folds_for, honest_letters, open_save, save_of, send }
import ./sheet { Fold }

with test_tabs

const unreadable = "Your saved game couldn't be read, so this is a new game."

fn notice(tab: BrowserTab) -> Text { tab.texts(css(".damage p")).join("") }

test "a save that loses its third letter says that two were kept, until one is mailed" {
  var folds = folds_for(honest_letters[..5])
  folds[2] = Fold {}
  tab = open_save(save_of(folds))
  for _ in 0..2 {
    expect tab.has_text(css("#heading"), "Bill 3 of 10")
    expect notice(tab) == "Your saved game was damaged. The first 2 letters were kept."
    expect tab.stored(:local, "correspondence") == save_of(folds)
    tab.reload()
  }

  send(tab, 2, "I regret")
  expect notice(tab) == ""
  tab.reload()
  expect notice(tab) == "" and tab.texts(css(".sent-words")) == ["I regret"]
}

test "a save that can't be read says so, until the notice is dismissed" {
  tab = open_save("oops")
  expect tab.has_text(css("#heading"), "Bill 1 of 10") and notice(tab) == unreadable
  test_tabs.wait(10m)
  helpers.fold_to(tab, 0, "sorry")
  expect notice(tab) == unreadable
  tab.click("Dismiss the notice")
  expect notice(tab) == "" and tab.is_focused(css("#heading"))
  expect tab.texts(css(".message")) == ["sorry"]
  expect tab.stored(:local, "correspondence") == "oops"
}

test "wherever a save is damaged, the player is told just when a letter is lost" {
  set_time_limit(3m)
  stray = each("x", "9")
  sound = save_of(folds_for(honest_letters[..2]))
  tab = open_tab("/")
  for at in 0..sound.size {
    damaged = "{sound[..at]}{stray}{sound[at + 1..]}"
    tab.store(:local, "correspondence", damaged)
    tab.reload()
    truthful: List<Text> = match tab.count(css(".pair")) {
      0 => [unreadable, "Your saved game was damaged. No letters were kept, so this is a new game."]
      1 => ["Your saved game was damaged. The first letter was kept."]
      else => [""]
    }

    expect truthful.has(notice(tab))
    expect tab.stored(:local, "correspondence") == damaged
  }
}
