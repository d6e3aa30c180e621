// The letters that have been mailed. Only their folds are kept, and all the rest is worked out.
import ./bills
import ./clerk { Account, Exchange }
import ./ending { Ending }
import ./sheet { Fold }

// No other file can write `folds`, so no handler can get round these claims.
pub type Correspondence { pub readonly folds: List<Fold> }
  claim @folds.size <= 10
  claim every letter, fold in @folds { is_understood(letter, fold) }

pub fn Correspondence.new() -> Correspondence { Correspondence { folds: [] } }

fn is_understood(letter: Int, fold: Fold) -> Bool {
  bills.all.get(letter) is some(bill) and bill.reading(fold) is not none
}

// The caller says which bill was folded, so that a second click or a stale tab can't answer the
// next one by accident.
pub fn Correspondence.mail(edit self, letter: Int, fold: Fold) -> Bool {
  claim result == (letter == old @folds.size and is_understood(letter, fold))
  claim if result { @folds == old @folds + [fold] } else { identical(self, old self) }

  if letter != @folds.size or not is_understood(letter, fold) { return false }
  @folds.push(fold)
  true
}

// A saved game may have been edited, so its letters are mailed again, as far as they make sense.
pub fn restore(folds: [Fold]) -> Correspondence {
  var sent = Correspondence()
  for letter, fold in folds {
    if not sent.mail(letter, fold) { break }
  }

  sent
}

pub fn Correspondence.exchanges(self) -> List<Exchange> {
  claim result.size == @folds.size
  claim every letter, exchange in result {
    exchange.message == bills.all[letter].sheet.message(@folds[letter])
  }

  claim every letter, exchange in result {
    any reading in bills.all[letter].readings { reading.sentences.has(exchange.message) }
  }

  var exchanges = List<Exchange>()
  for letter, fold in @folds {
    account = exchanges.last()?.after else Account {}
    exchange = account.receive(letter, bills.all[letter], fold) else panic("nonsense was mailed")
    exchanges.push(exchange)
  }

  exchanges
}

pub fn Correspondence.ending(self) -> Ending? {
  claim (result is not none) == (@folds.size == 10)

  if @folds.size < bills.all.size { return none }
  exchanges = @exchanges()
  last = try exchanges.last()
  ending.decide(last.after.standing, last.meaning)
}
