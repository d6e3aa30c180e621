// Tabs share one game, and one may fall behind. Starting over in two tabs is in
// starting_over.tests.
import random
import test_tabs { css, open_tab, wait }
import ./correspondence { Correspondence }
import ./helpers/player { fold_to, make_fold, play, read_on, send }
import ./helpers/released { released_folds }
import ./helpers/samples { good_letters }
import ./helpers/saves { old_game_save, saved_folds, saved_letters }
import ./helpers/screen { bill_on_desk, expect_page_shows, title_on_desk, words_on_paper }

with test_tabs

test "a bill that's answered in one tab can't be answered again in another" {
  (first, second) = (open_tab("/"), open_tab("/"))
  fold_to(second, 0, "I will not pay")
  send(first, 0, "I will pay")
  expect second.texts(css(".sent-words")) == ["I will pay"]
  read_on(first)
  expect second.has_text(css("#heading"), "Bill 2 of 10") and second.is_disabled("Smooth it flat")
}

test "a tab that hasn't heard of another's letter doesn't mail its fold on the next bill" {
  other = open_tab("/", browser: "other")
  play(other, ["I will pay"])
  tab = open_tab("/")

  // On the second bill, these pleats would say "two pounds enclosed".
  fold_to(tab, 0, "not one penny")
  tab.store(:local, "correspondence", other.stored(:local, "correspondence"), is_heard: false)
  tab.click("Mail it")
  expect tab.has_text(css("#heading"), "Bill 2 of 10") and tab.is_disabled("Smooth it flat")
}

test "a tab that hasn't heard of a new game doesn't mail into it on the old one's forecast" {
  other = open_tab("/", browser: "other")
  play(other, ["I will pay"])
  tab = open_tab("/")
  play(tab, ["I will not pay"])
  fold_to(tab, 1, "your letter is a lovely thing")
  tab.store(:local, "correspondence", other.stored(:local, "correspondence"), is_heard: false)
  expect tab.texts(css(".advice")) == ["Mr. Pell will take this as an endearment."]
  tab.click("Mail it")
  expect saved_folds(tab) == saved_folds(other)
  expect tab.has_text(css(".advice"), "It strains your promise to pay.")
  expect tab.has_text(css("body"), "That wasn't mailed")

  // Now the player has been warned, and may mail it after all.
  wait(10s)
  tab.click("Mail it")
  expect tab.texts(css(".sent-words")) == ["your letter is a lovely thing"]
  expect not tab.has_text(css("body"), "That wasn't mailed")
}

test "a tab that hasn't heard of a new game doesn't put that game's reply away unread" {
  other = open_tab("/", browser: "other")
  send(other, 0, "I am so sorry")
  tab = open_tab("/")
  send(tab, 0, "I will pay")
  tab.store(:local, "correspondence", other.stored(:local, "correspondence"), is_heard: false)
  read_on(tab)
  expect tab.texts(css(".sent-words")) == ["I am so sorry"]
}

test "a tab that's behind doesn't mail a courtesy's pleats on the threat" {
  set_time_limit(2m)
  tab = open_tab("/")
  play(tab, good_letters)

  // On the Final Demand, these pleats would say "your pardon".
  fold_to(tab, 4, "pay this Christmas")
  tab.click("Hint at a plea")

  // The old game has the very same pleats in its four letters.
  old_save = old_game_save(good_letters)
  tab.store(:local, "correspondence", old_save, is_heard: false)
  tab.click("Mail it")
  expect tab.stored(:local, "correspondence") == old_save
  expect title_on_desk(tab) == "FINAL DEMAND" and tab.is_disabled("Smooth it flat")
  expect tab.count(css(".sentence, .ringed")) == 0
}

// Clicking at random hardly ever mails a letter, so this draws from the folds that can be mailed.
// A game takes seconds, so there are just a few.
test "a whole game shared by two tabs sends what the paper showed, and keeps it" {
  set_time_limit(3m)
  var dice = random.new(each(1, 2, 3))
  (first, second) = (open_tab("/"), open_tab("/"))
  var expected = Correspondence(), seen = List<Text>()
  for letter in 0..10 {
    writer = if dice.below(2) == 0 { first } else { second }
    reader = if dice.below(2) == 0 { first } else { second }
    folds = released_folds(letter, bill_on_desk(writer, letter).kind)
    fold = folds[dice.below(folds.size)]
    make_fold(writer, fold)
    expect_page_shows(writer, expected.letters)
    seen.push(words_on_paper(writer))
    was_warned = writer.has_text(css(".advice"), "the back.")
    foretold =
      writer.texts(css(".advice"))[0].cut_text("Next will come ").1.map(words => Text(words))
    writer.click("Mail it")
    expect expected.mail(letter, fold)
    if foretold is some(words) { expect words == "{expected.due()?.kind.label else ""}." }

    if dice.below(3) == 0 { reader.reload() }
    expect saved_letters(reader) == expected.letters
    expect reader.texts(css(".sent-words")) == [seen[letter]]
    expect reader.is_visible("He unfolded it, and turned it over.") == was_warned
    read_on(reader, button: if letter < 9 { "Open the next bill" } else { "Wait for the knock" })
  }

  earned = expected.ending() else panic("the game hasn't ended")
  for tab in [first, second] {
    expect_page_shows(tab, expected.letters)
    expect tab.count(css(".finale.{earned.name}")) == 1
    expect tab.texts(css(".collected span")) == seen
    expect tab.texts(css(".collected cite"))
      == expected.exchanges.map(exchange => exchange.bill.title)
  }
}
