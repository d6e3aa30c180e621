// The letters that have been mailed. Only their folds are kept, and all the rest is worked out.
import ./bills
import ./clerk { Account, Exchange }
import ./ending { Ending }
import ./promises
import ./sheet { Fold }
import ./standing { Standing }

// No other file can write `folds`, so no handler can get round these claims.
pub type Correspondence { pub readonly folds: List<Fold> }
  claim @folds.size <= 10
  claim every letter, fold in @folds { is_understood(letter, fold) }

pub fn Correspondence.new() -> Correspondence { Correspondence { folds: [] } }

pub fn is_understood(letter: Int, fold: Fold) -> Bool {
  claim result
    == (0 <= letter < 10 and any reading in bills.fixed[letter].readings {
      reading.sentences.has(bills.fixed[letter].sheet.message(fold))
    })

  bills.fixed.get(letter) is some(bill) and bill.reading(fold) is not none
}

// The caller says which bill was folded, so that a second click or a stale tab can't answer the
// next one by accident.
pub fn Correspondence.mail(edit self, letter: Int, fold: Fold) -> Bool {
  claim result == (letter == old @folds.size and is_understood(letter, fold))
  claim if result { @folds == old @folds + [fold] } else { identical(self, old self) }

  if letter != @folds.size or not is_understood(letter, fold) { return false }
  @folds.push(fold)
  true
}

// A saved game may have been edited, so its letters are mailed again, as far as they make sense.
pub fn restore(folds: [Fold]) -> Correspondence {
  // Letters are kept as they were, up to the first that couldn't have been mailed.
  spec kept = result.folds.size
  claim kept <= folds.size and result.folds == folds[..kept]
  claim if kept < folds.size { not is_understood(kept, folds[kept]) }

  var sent = Correspondence()
  for letter, fold in folds {
    if not sent.mail(letter, fold) { break }
  }

  sent
}

pub proof fn restoring_loses_no_letter(sent: Correspondence) {
  claim if restore(sent.folds) returns restored { restored == sent }
}

// The account that a letter arrives at: a new one, or else what the letter before it left.
spec fn account_before(exchanges: [Exchange], letter: Int) -> Account {
  if exchanges.get(letter - 1) is some(previous) { return previous.after }
  Account { standing: Standing { debt: 12, trust: 3, fondness: 0 }, promises: [] }
}

pub fn Correspondence.exchanges(self) -> List<Exchange> {
  claim result.size == @folds.size
  claim every letter, exchange in result {
    exchange.message == bills.fixed[letter].sheet.message(@folds[letter])
  }

  claim every letter, exchange in result {
    any reading in bills.fixed[letter].readings { reading.sentences.has(exchange.message) }
  }

  // So all that `receive` claims holds from the first letter to the last.
  claim every letter, exchange in result {
    account_before(result, letter).receive(letter, bills.fixed[letter], @folds[letter]) == exchange
  }

  // The player is held only to what they really wrote, and to no pledge twice over.
  claim every letter, exchange in result {
    every promise in exchange.after.promises {
      0 <= promise.letter <= letter
        and promise.words == result[promise.letter].message
        and promises.pledge_made_by(result[promise.letter].meaning) == promise.pledge
    }
  }

  claim every exchange in result {
    exchange.after.promises.all_distinct(promise => promise.pledge)
  }

  var exchanges = List<Exchange>()
  for letter, fold in @folds {
    account = exchanges.last()?.after else Account {}
    exchange = account.receive(letter, bills.fixed[letter], fold) else panic("nonsense was mailed")
    exchanges.push(exchange)
  }

  exchanges
}

pub fn Correspondence.ending(self) -> Ending? {
  claim (result is not none) == (@folds.size == 10)

  // It's the one that the tenth letter's meaning, and the figures after it, have earned.
  claim if result is some(reached) {
    tenth = @exchanges()[9]
    reached == ending.decide(tenth.after.standing, tenth.meaning)
  }

  if @folds.size < bills.fixed.size { return none }
  exchanges = @exchanges()
  last = try exchanges.last()
  ending.decide(last.after.standing, last.meaning)
}
