import random
import test_tabs { css, open_tab }
import ./correspondence { Correspondence }
import ./helpers { expect_page_shows, saved_letters }

with test_tabs

// Clicking at random hardly ever mails a letter, so this draws from the folds that can be mailed.
// A game takes seconds, so there are just a few.
test "a whole game shared by two tabs sends what the paper showed, and keeps it" {
  set_time_limit(3m)
  var dice = random.new(each(1, 2, 3))
  (first, second) = (open_tab("/"), open_tab("/"))
  var expected = Correspondence(), seen = List<Text>()
  for letter in 0..10 {
    writer = if dice.below(2) == 0 { first } else { second }
    reader = if dice.below(2) == 0 { first } else { second }
    folds = helpers.released_folds(letter, helpers.bill_on_desk(writer, letter).kind)
    fold = folds[dice.below(folds.size)]
    helpers.make_fold(writer, fold)
    expect_page_shows(writer, expected.letters)
    seen.push(helpers.words_on_paper(writer))
    was_warned = writer.has_text(css(".advice"), "the back.")
    foretold =
      writer.texts(css(".advice"))[0].cut_text("Next will come ").1.map(words => Text(words))
    writer.click("Mail it")
    expect expected.mail(letter, fold)
    if foretold is some(words) { expect words == "{expected.due()?.kind.label else ""}." }

    if dice.below(3) == 0 { reader.reload() }
    expect saved_letters(reader) == expected.letters
    expect reader.texts(css(".sent-words")) == [seen[letter]]
    expect reader.is_visible("He unfolded it, and turned it over.") == was_warned
    helpers.read_on(
      reader,
      button: if letter < 9 { "Open the next bill" } else { "Wait for the knock" },
    )
  }

  earned = expected.ending() else panic("the game hasn't ended")
  for tab in [first, second] {
    expect_page_shows(tab, expected.letters)
    expect tab.count(css(".finale.{earned.name}")) == 1
    expect tab.texts(css(".collected span")) == seen
    expect tab.texts(css(".collected cite"))
      == expected.exchanges.map(exchange => exchange.bill.title)
  }
}
