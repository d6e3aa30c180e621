// Starting over, from the question in app.stet to the erasing in game.stet.
import test_tabs { BrowserTab, css, open_tab }
import ./helpers/player { make_fold, play, read_on, send, start_over_and_confirm }
import ./helpers/released { released_folds }
import ./helpers/samples { honest_letters, tender_letters }
import ./helpers/saves { open_new_game, open_old_game, saved_folds, saved_letters }
import ./helpers/screen { expect_page_shows }

with test_tabs

test "starting over asks first" {
  tab = open_tab("/")
  expect tab.is_disabled("Start over")
  send(tab, 0, "I will pay")
  tab.click("Start over")
  tab.click("Keep them")
  expect tab.count(css(".pair")) == 1
  start_over_and_confirm(tab)
  tab.reload()
  expect tab.count(css(".pair")) == 0 and tab.has_text(css("#heading"), "Bill 1 of 10")
}

test "Escape puts the question away, with no warning, and keeps the game" {
  tab = open_new_game(tender_letters)
  tab.click("Run up another debt")
  expect tab.is_visible("Start again from the first bill?")
  tab.press("escape")
  expect not tab.is_visible("Start again from the first bill?")
  expect not tab.has_text(css("body"), "Nothing was erased")
  tab.reload()
  expect tab.texts(css("#heading")) == ["Romance"]
  expect tab.texts(css(".collected span")) == tender_letters
}

const not_erased = "Nothing was erased, because the game has moved on in another tab."

test "a question that's left open doesn't erase a new game that another tab has begun" {
  (first, second) = (open_old_game(honest_letters), open_tab("/"))
  first.click("Run up another debt")
  start_over_and_confirm(second)
  send(second, 0, "I will pay")
  first.click("Let them go")
  expect first.has_text(css("body"), not_erased)
  for tab in [first, second] {
    tab.reload()
    expect tab.texts(css(".sent-words")) == ["I will pay"]
  }
}

test "nor does it erase a letter that another tab has since added" {
  (first, second) = (open_old_game(honest_letters[..2]), open_tab("/"))
  first.click("Start over")
  send(second, 2, "I regret")
  first.click("Let them go")
  expect first.has_text(css("body"), not_erased)
  for tab in [first, second] {
    tab.reload()
    expect tab.count(css(".pair")) == 3 and tab.texts(css(".sent-words")) == ["I regret"]
  }
}

test "it still erases the game if another tab has only put a reply away, or done nothing" {
  (first, second) = (open_tab("/"), open_tab("/"))
  send(first, 0, "I will pay")
  first.click("Start over")
  if each(true, false) { read_on(second) }
  first.click("Let them go")
  expect saved_letters(first) == [] and not first.has_text(css("body"), not_erased)
}

test "a tab that hasn't heard of a new game doesn't erase it in place of the old one" {
  other = open_tab("/", browser: "other")
  play(other, ["I am so sorry", "please"])
  tab = open_tab("/")
  send(tab, 0, "I will pay")
  tab.store(:local, "correspondence", other.stored(:local, "correspondence"), is_heard: false)
  start_over_and_confirm(tab)
  expect saved_folds(tab) == saved_folds(other)
  expect tab.count(css(".pair")) == 2 and tab.has_text(css("body"), "Nothing was erased")
}

type Move = mail(pick: Bool) | put_reply_away | start_over

// A move that the page doesn't offer just now is passed over.
fn make_move(tab: BrowserTab, move: Move) {
  letter = saved_letters(tab).size
  is_at_desk = tab.count(css(".paper")) == 1
  match move {
    :mail(pick) => if is_at_desk {
      make_fold(tab, released_folds(letter, :ordinary)[if pick { 1 } else { 0 }])
      tab.click("Mail it")
    }
    :put_reply_away => if not is_at_desk { read_on(tab) }
    :start_over => if letter > 0 { start_over_and_confirm(tab) }
  }
}

test "whatever another tab does meanwhile, a yes erases just the letters that were asked about" {
  set_time_limit(2m)
  moves: List<Move> = [:mail(false), :mail(true), :put_reply_away, :start_over]
  (asking, other) = (open_tab("/"), open_tab("/"))
  make_move(asking, :mail(false))
  asked_about = saved_letters(asking)
  asking.click("Start over")
  for _ in 0..each(0..=3) { make_move(other, moves[each(0..moves.size)]) }
  now = saved_letters(other)
  asking.click("Let them go")

  is_same_game = now == asked_about
  expect saved_letters(other) == if is_same_game { [] } else { now }
  expect asking.has_text(css("body"), "Nothing was erased") == not is_same_game
  for tab in [asking, other] { expect_page_shows(tab, saved_letters(other)) }
}
