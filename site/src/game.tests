import random
import test_tabs { BrowserTab, css, open_tab }
import ./correspondence { Correspondence }
import ./helpers/player { make_fold, read_on, start_over_and_confirm }
import ./helpers/released { released_folds }
import ./helpers/saves { saved_letters }
import ./helpers/screen { bill_on_desk, expect_page_shows, words_on_paper }

with test_tabs

// Clicking at random hardly ever mails a letter, so this draws from the folds that can be mailed.
// A game takes seconds, so there are just a few.
test "a whole game shared by two tabs sends what the paper showed, and keeps it" {
  set_time_limit(3m)
  var dice = random.new(each(1, 2, 3))
  (first, second) = (open_tab("/"), open_tab("/"))
  var expected = Correspondence(), seen = List<Text>()
  for letter in 0..10 {
    writer = if dice.below(2) == 0 { first } else { second }
    reader = if dice.below(2) == 0 { first } else { second }
    folds = released_folds(letter, bill_on_desk(writer, letter).kind)
    fold = folds[dice.below(folds.size)]
    make_fold(writer, fold)
    expect_page_shows(writer, expected.letters)
    seen.push(words_on_paper(writer))
    was_warned = writer.has_text(css(".advice"), "the back.")
    foretold =
      writer.texts(css(".advice"))[0].cut_text("Next will come ").1.map(words => Text(words))
    writer.click("Mail it")
    expect expected.mail(letter, fold)
    if foretold is some(words) { expect words == "{expected.due()?.kind.label else ""}." }

    if dice.below(3) == 0 { reader.reload() }
    expect saved_letters(reader) == expected.letters
    expect reader.texts(css(".sent-words")) == [seen[letter]]
    expect reader.is_visible("He unfolded it, and turned it over.") == was_warned
    read_on(reader, button: if letter < 9 { "Open the next bill" } else { "Wait for the knock" })
  }

  earned = expected.ending() else panic("the game hasn't ended")
  for tab in [first, second] {
    expect_page_shows(tab, expected.letters)
    expect tab.count(css(".finale.{earned.name}")) == 1
    expect tab.texts(css(".collected span")) == seen
    expect tab.texts(css(".collected cite"))
      == expected.exchanges.map(exchange => exchange.bill.title)
  }
}

type Move = mail(pick: Bool) | put_reply_away | start_over

// A move that the page doesn't offer just now is passed over.
fn make_move(tab: BrowserTab, move: Move) {
  letter = saved_letters(tab).size
  is_at_desk = tab.count(css(".paper")) == 1
  match move {
    :mail(pick) => if is_at_desk {
      make_fold(tab, released_folds(letter, :ordinary)[if pick { 1 } else { 0 }])
      tab.click("Mail it")
    }
    :put_reply_away => if not is_at_desk { read_on(tab) }
    :start_over => if letter > 0 { start_over_and_confirm(tab) }
  }
}

test "whatever another tab does meanwhile, a yes erases just the letters that were asked about" {
  set_time_limit(2m)
  moves: List<Move> = [:mail(false), :mail(true), :put_reply_away, :start_over]
  (asking, other) = (open_tab("/"), open_tab("/"))
  make_move(asking, :mail(false))
  asked_about = saved_letters(asking)
  asking.click("Start over")
  for _ in 0..each(0..=3) { make_move(other, moves[each(0..moves.size)]) }
  now = saved_letters(other)
  asking.click("Let them go")

  is_same_game = now == asked_about
  expect saved_letters(other) == if is_same_game { [] } else { now }
  expect asking.has_text(css("body"), "Nothing was erased") == not is_same_game
  for tab in [asking, other] { expect_page_shows(tab, saved_letters(other)) }
}

test "a letter is saved as its pleats in the order that they were made, its kind and its mark" {
  tab = open_tab("/")
  for line in ["row 3", "row 5", "column 2", "column 3"] { tab.click("Pleat {line}") }
  tab.click("Mail it")
  expect tab.texts(css(".sent-words")) == ["I will pay"]
  expect tab.stored(:local, "correspondence")
    == `{"folds":[{"pleats":[{"row":2},{"row":4},{"column":1},{"column":2}],`
      + `"kind":"ordinary","has_payment_rule":true}],"replies_read":0}`
}
