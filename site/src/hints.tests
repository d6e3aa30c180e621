import ./bills
import ./sheet { Fold, Line }

test "hints spell out a sentence with the meaning that was asked for, a phrase at a time" {
  bill = bills.all[each(0..bills.all.size)]
  for meaning in bill.meanings() {
    var hint = next_hint(bill, meaning, none) else panic("there's no hint")
    expect hint.phrases.size == 1
    while not hint.is_whole {
      next = next_hint(bill, meaning, hint) else panic("the hints ran out")
      expect next.phrases[..next.phrases.size - 1] == hint.phrases
      hint = next
    }

    // The player pleats each line that has no ring in it.
    ringed = hint.phrases.flat_map(phrase => [Line.row(phrase.row), Line.column(phrase.column)])
    fold = Fold { pleats: bill.sheet.lines().filter(line => not ringed.has(line)) }
    expect bill.reading(fold)?.meaning == meaning
    expect hint.text() == "Try: {bill.sheet.message(fold)}"
  }
}
