import random
import test_tabs { css, open_tab }
import ./bills
import ./helpers { expect_page_shows, saved_folds }

with test_tabs

const solutions = bills.fixed.map(bill => bill.solutions())

// Clicking at random hardly ever mails a letter, so this draws from the folds that can be mailed.
// A game takes seconds, so there are just a few.
test "a whole game shared by two tabs sends what the paper showed, and keeps it" {
  set_time_limit(3m)
  var dice = random.new(each(1, 2, 3))
  (first, second) = (open_tab("/"), open_tab("/"))
  var folds = List<Fold>(), seen = List<Text>()
  for letter in 0..10 {
    writer = if dice.below(2) == 0 { first } else { second }
    reader = if dice.below(2) == 0 { first } else { second }
    fold = solutions[letter][dice.below(solutions[letter].size)].fold
    helpers.make_fold(writer, fold)
    expect_page_shows(writer, folds)
    seen.push(helpers.words_on_paper(writer))
    was_warned = writer.has_text(css(".advice"), "the back.")
    writer.click("Mail it")
    folds.push(fold)

    if dice.below(3) == 0 { reader.reload() }
    expect saved_folds(reader) == folds
    expect reader.texts(css(".sent-words")) == [seen[letter]]
    expect reader.is_visible("He unfolded it, and turned it over.") == was_warned
    helpers.read_on(
      reader,
      button: if letter < 9 { "Open the next bill" } else { "Wait for the knock" },
    )
  }

  earned = correspondence.restore(folds).ending() else panic("the game hasn't ended")
  for tab in [first, second] {
    expect_page_shows(tab, folds)
    expect tab.count(css(".finale.{earned.name}")) == 1
    expect tab.texts(css(".collected span")) == seen
  }
}
