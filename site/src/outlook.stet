// Which ending the ledger says an account is drifting toward.
import ./bills
import ./clerk { Account }
import ./ending
import ./sheet { Fold }

pub table Outlook     | words: Str {
  ruin                | "This is drifting toward ruin. Owe less, or win him over."
  forgiveness_if_paid | "This is drifting toward forgiveness, if you keep your promise to pay."
  forgiveness         | "This is drifting toward forgiveness."
  romance             | "This is drifting toward romance, if you end on a loving word."
}

// `letter` is the one that's still to be sent.
pub fn of(account: Account, letter: Int) -> Outlook {
  // With the last bill in hand, a player who trusts the ledger gets the ending that it held out.
  claim every fold: Fold {
    if letter == 9 and account.receive(9, bills.tenth, fold) returns some(last) {
      reached = ending.decide(last.after.standing, last.meaning)
      match last.meaning {
        :invitation | :endearment => result != :romance or reached == :romance
        :payment => result is :ruin | :romance or reached == :forgiveness
        :plea => result != :forgiveness or reached == :forgiveness
        else => true
      }
    }
  }

  // It asks for a payment only where a plea would fail.
  claim every fold: Fold {
    if letter == 9 and account.receive(9, bills.tenth, fold) returns some(last) {
      if result == :forgiveness_if_paid and last.meaning == :plea {
        ending.decide(last.after.standing, last.meaning) == :ruin
      }
    }
  }

  // It's no gloomier than the figures, unless there's a promise to pay in the way.
  spec now = account.standing
  spec has_promised_to_pay = any promise in account.promises { promise.pledge == :money }
  claim if now.fondness >= 8 and now.trust >= 5 and result != :romance { has_promised_to_pay }
  claim if result == :forgiveness_if_paid { letter == 9 and has_promised_to_pay }
  claim if result == :ruin { now.debt > now.trust * 2 }

  // The next letter is itself weighed against the promises, and may cost the trust that it needs.
  after_loving = account.standing.after(account.effects_of(:endearment, letter))
  if ending.would_elope(account.standing) and ending.would_elope(after_loving) { return :romance }
  if not ending.would_forgive(account.standing) { return :ruin }

  after_pleading = account.standing.after(account.effects_of(:plea, letter))

  // The pencil on the last bill can't win back what a plea loses.
  prove bills.tenth.back.effect.debt == 0 and bills.tenth.back.effect.trust == 0
  prove every fold: Fold {
    if letter == 9 and account.receive(9, bills.tenth, fold) returns some(last) {
      if last.meaning == :plea {
        last.after.standing.debt == after_pleading.debt
          and last.after.standing.trust == after_pleading.trust
      }
    }
  }

  if ending.would_forgive(after_pleading) { :forgiveness } else { :forgiveness_if_paid }
}
