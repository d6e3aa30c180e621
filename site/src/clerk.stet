// What the clerk does with one letter.
import ./bill { Bill, Meaning }
import ./bills
import ./promises { Promise, Weighing }
import ./sheet { Fold, Line }
import ./standing { Effect, Standing }

pub const interest = 1

pub data Account { standing: Standing = Standing {}, promises: List<Promise> = [] }

// Why a letter was unfolded.
pub type Unfolding = sprang_open | suspected

pub data Exchange {
  key letter: Int,
  bill: Bill,
  fold: Fold,
  message: Text,
  meaning: Meaning,
  answer: Text,
  weighings: List<Weighing>,
  unfolding: Unfolding?,
  after: Account,
}

// A pound of interest falls due with each letter, unless it's a payment or a plea. An insult
// costs a second pound.
pub table effect(meaning: Meaning) -> Effect {
  :apology                   => Effect { debt: interest, trust: 1, fondness: 1 }
  :promise                   => Effect { debt: interest, trust: 1 }
  :payment                   => Effect { debt: -2 }
  :plea                      => Effect { fondness: 1 }
  :invitation or :endearment => Effect { debt: interest, fondness: 2 }
  :insult                    => Effect { debt: 2, trust: -1, fondness: -1 }
}

// Only money brings the debt down, and only rudeness costs his regard by itself.
claim every meaning: Meaning {
  (effect(meaning).debt < 0) == (meaning == :payment)
    and (effect(meaning).trust < 0 or effect(meaning).fondness < 0) == (meaning == :insult)
}

// What a letter does to one figure: by its meaning, by each verdict, and by the pencil on the back
// if that was seen.
pub spec fn Exchange.change(self, figure: fn(Effect) -> Int) -> Int {
  figure(effect(@meaning))
    + @weighings.sum(weighing => figure(promises.effect(weighing.promise.pledge, weighing.verdict)))
    + if @unfolding is none { 0 } else { figure(@bill.back.effect) }
}

// What a letter would earn by its meaning and its verdicts, leaving aside the pencil on the back.
pub fn Account.effects_of(self, meaning: Meaning, letter: Int) -> List<Effect> {
  weighings = promises.weigh(@promises, meaning, letter)
  weighings.map(weighing => promises.effect(weighing.promise.pledge, weighing.verdict))
    + [effect(meaning)]
}

// Returns none if the clerk can make nothing of the letter.
pub fn Account.receive(self, letter: Int, bill: Bill, fold: Fold) -> Exchange? {
  claim (result is none) == (bill.reading(fold) is none)
  claim if result is some(exchange) {
    exchange.letter == letter and exchange.bill == bill and exchange.fold == fold
  }

  claim if result is some(exchange) {
    exchange.message == bill.sheet.message(fold) and any known in bill.readings {
      known.sentences.has(exchange.message)
        and known.meaning == exchange.meaning
        and known.answer == exchange.answer
    }
  }

  // Every open promise is weighed against the meaning of this letter.
  claim if result is some(exchange) {
    exchange.weighings.size == @promises.size and every i, weighing in exchange.weighings {
      weighing.promise == @promises[i]
        and weighing.verdict == promises.verdict(@promises[i].pledge, exchange.meaning, letter == 9)
    }
  }

  // What's on the back stays private for a player who folds lightly and keeps their word.
  claim if result is some(exchange) {
    (exchange.unfolding is none)
      == (bill.sheet.creases(fold).size <= bill.holds_pleats
        and every weighing in exchange.weighings { weighing.verdict is :kept | :standing })
  }

  claim if result is some(exchange) {
    (exchange.unfolding == :sprang_open) == (bill.sheet.creases(fold).size > bill.holds_pleats)
  }

  // The ledger moves by just what the letter earned, within its limits.
  claim if result is some(exchange) {
    now = exchange.after.standing
    now.debt == max(0, @standing.debt + exchange.change(entry => entry.debt))
      and now.trust == min(10, max(0, @standing.trust + exchange.change(entry => entry.trust)))
      and now.fondness
        == min(10, max(0, @standing.fondness + exchange.change(entry => entry.fondness)))
  }

  claim if result is some(exchange) {
    exchange.after.promises
      == promises.still_open(@promises, exchange.meaning, letter, exchange.message)
  }

  reading = try bill.reading(fold)
  message = bill.sheet.message(fold)
  meaning = reading.meaning
  weighings = promises.weigh(@promises, meaning, letter)
  unfolding = reason_to_unfold(bill, fold, weighings)

  var effects = @effects_of(meaning, letter)
  if unfolding is not none { effects.push(bill.back.effect) }

  after = Account {
    standing: @standing.after(effects),
    promises: promises.still_open(@promises, meaning, letter, message),
  }

  answer = reading.answer
  Exchange { letter, bill, fold, message, meaning, answer, weighings, unfolding, after }
}

// Two folds that look the same get the same reply, however their pleats were written down.
pub proof fn only_the_paper_is_judged(
  account: Account,
  letter: Int,
  bill: Bill,
  one: Fold,
  other: Fold,
) {
  require every line: Line {
    if bill.sheet.has_line(line) { one.hides(line) == other.hides(line) }
  }

  claim if account.receive(letter, bill, one) returns some(exchange) {
    if account.receive(letter, bill, other) returns again {
      again == Exchange { ..exchange, fold: other }
    }
  }

  sheet.only_creases_matter(bill.sheet, one, other)
}

// A false oath doesn't pay. However the last bill is folded, a promise to pay is either kept with
// money or held against the player.
pub proof fn the_last_bill_calls_in_a_promise_to_pay(account: Account, fold: Fold) {
  claim if account.receive(9, bills.tenth, fold) returns some(last) {
    every weighing in last.weighings {
      if weighing.promise.pledge == :money and last.meaning != :payment {
        promises.effect(:money, weighing.verdict).trust < 0 and last.unfolding is not none
      }
    }
  }
}

fn reason_to_unfold(bill: Bill, fold: Fold, weighings: [Weighing]) -> Unfolding? {
  if bill.springs_open(fold) { return :sprang_open }
  if weighings.any(weighing => weighing.verdict.is_lapse()) { return :suspected }
  none
}
