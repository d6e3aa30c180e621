import test_tabs { css, open_tab }
import ./bills
import ./helpers/player { play }
import ./sheet { Fold, Line }

test "hints spell out a sentence with the meaning that was asked for, a phrase at a time" {
  bill = bills.all[each(0..bills.all.size)]
  for meaning in bill.meanings() {
    var hint = next_hint(bill, meaning, none) else panic("there's no hint")
    expect hint.phrases.size == 1
    while not hint.is_whole {
      next = next_hint(bill, meaning, hint) else panic("the hints ran out")
      expect next.phrases[..next.phrases.size - 1] == hint.phrases
      hint = next
    }

    // The player pleats each line that has no ring in it.
    ringed = hint.phrases.flat_map(phrase => [Line.row(phrase.row), Line.column(phrase.column)])
    fold = Fold { pleats: bill.sheet.lines().filter(line => not ringed.has(line)) }
    expect bill.reading(fold)?.meaning == meaning
    expect hint.text() == "Try: {bill.sheet.message(fold)}"
  }
}

test "each hint rings one more phrase, and a hint at another meaning starts again" with test_tabs {
  tab = open_tab("/")
  expect tab.texts(css(".meaning")) == ["an apology", "a promise", "an insult"]
  for _ in 0..3 { tab.click("Hint at an apology") }
  expect tab.texts(css(".ringed")) == ["I", "am", "so"]
  expect tab.texts(css(".clue")) == ["Try: I am so …"]
  tab.click("Hint at an apology")
  expect tab.texts(css(".clue")) == ["Try: I am so sorry"] and tab.is_disabled("Hint at an apology")
  tab.click("Hint at a promise")
  expect tab.texts(css(".ringed")) == ["I"]
}

test "a meaning that has several answers is offered once, with a hint at its best sentence"
    with test_tabs {
  tab = open_tab("/")
  play(tab, ["sorry", "please"])
  expect tab.texts(css(".meaning")) == ["an apology", "a promise", "an invitation", "an insult"]
  for _ in 0..6 { tab.click("Hint at a promise") }
  expect tab.texts(css(".clue")) == ["Try: you will have every penny by Easter"]
}
