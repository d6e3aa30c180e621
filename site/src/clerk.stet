// What the clerk does with one letter.
import ./bill { Bill, Meaning }
import ./promises { Promise, Weighing }
import ./sheet { Fold }
import ./standing { Effect, Standing }

pub const interest = 1

pub data Account { standing: Standing = Standing {}, promises: List<Promise> = [] }

// Why a letter was unfolded.
pub type Unfolding = sprang_open | suspected

pub data Exchange {
  key letter: Int,
  fold: Fold,
  message: Text,
  meaning: Meaning,
  answer: Text,
  weighings: List<Weighing>,
  unfolding: Unfolding?,
  after: Account,
}

// A pound of interest falls due with each letter, unless it's a payment or a plea. An insult
// costs a second pound.
pub table effect(meaning: Meaning) -> Effect {
  :apology                   => Effect { debt: interest, trust: 1, fondness: 1 }
  :promise                   => Effect { debt: interest, trust: 1 }
  :payment                   => Effect { debt: -2 }
  :plea                      => Effect { fondness: 1 }
  :invitation or :endearment => Effect { debt: interest, fondness: 2 }
  :insult                    => Effect { debt: 2, trust: -1, fondness: -1 }
}

// Only money brings the debt down, and only rudeness costs his regard by itself.
claim every meaning: Meaning {
  (effect(meaning).debt < 0) == (meaning == :payment)
    and (effect(meaning).trust < 0 or effect(meaning).fondness < 0) == (meaning == :insult)
}

// Returns none if the clerk can make nothing of the letter.
pub fn Account.receive(self, letter: Int, bill: Bill, fold: Fold) -> Exchange? {
  claim (result is none) == (bill.reading(fold) is none)
  claim if result is some(exchange) {
    exchange.message == bill.sheet.message(fold) and any known in bill.readings {
      known.sentences.has(exchange.message)
        and known.meaning == exchange.meaning
        and known.answer == exchange.answer
    }
  }

  // Every open promise is weighed against the meaning of this letter.
  claim if result is some(exchange) {
    exchange.weighings.size == @promises.size and every i, weighing in exchange.weighings {
      weighing.promise == @promises[i]
        and weighing.verdict == promises.verdict(@promises[i].pledge, exchange.meaning)
    }
  }

  // What's on the back stays private for a player who folds lightly and keeps their word.
  claim if result is some(exchange) {
    (exchange.unfolding is none)
      == (bill.sheet.creases(fold).size <= bill.holds_pleats
        and every weighing in exchange.weighings { weighing.verdict is :kept | :standing })
  }

  reading = try bill.reading(fold)
  message = bill.sheet.message(fold)
  meaning = reading.meaning
  weighings = promises.weigh(@promises, meaning)
  unfolding = reason_to_unfold(bill, fold, weighings)

  var effects =
    weighings.map(weighing => promises.effect(weighing.promise.pledge, weighing.verdict))
  effects.push(effect(meaning))
  if unfolding is not none { effects.push(bill.back.effect) }

  after = Account {
    standing: @standing.after(effects),
    promises: promises.still_open(@promises, meaning, letter, message),
  }

  Exchange { letter, fold, message, meaning, answer: reading.answer, weighings, unfolding, after }
}

fn reason_to_unfold(bill: Bill, fold: Fold, weighings: [Weighing]) -> Unfolding? {
  if bill.springs_open(fold) { return :sprang_open }
  if weighings.any(weighing => weighing.verdict.is_lapse()) { return :suspected }
  none
}
