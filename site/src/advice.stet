// What the desk and the ledger tell the player before a letter is mailed.
import ./bill { Bill, Meaning, Solution }
import ./bills
import ./clerk { Account, Exchange, Unfolding }
import ./correspondence { Correspondence }
import ./ending
import ./older_saves { Rules }
import ./post
import ./promises { Verdict }
import ./sheet { Fold, Phrase }

pub table WayForward | words: Str {
  begin              | "This is still their demand. Press the red arrows to pleat words away."
  no_words           | "You have folded away every word. Let a pleat out."
  keep_folding       | "There is a reply somewhere in these words. Keep folding."
  no_reply           | "Mr. Pell would find no reply in these words. Let a pleat out."
}

spec fn keeps_pleats(bill: Bill, fold: Fold, further: Fold) -> Bool {
  every line in fold.pleats { further.pleats.has(line) or not bill.sheet.has_line(line) }
}

// For a fold that the clerk doesn't understand. The desk finds the solutions once for each bill.
pub fn way_forward(bill: Bill, fold: Fold, solutions: [Solution]) -> WayForward {
  proved require bill.solutions() returns _ and solutions == bill.solutions()

  // The player is never turned away from a reply, or sent to look for one that isn't there.
  claim if result == :no_reply {
    every further: Fold {
      if bill.reading(further) returns some(_) { not keeps_pleats(bill, fold, further) }
    }
  }

  claim if result == :keep_folding {
    any further: Fold {
      keeps_pleats(bill, fold, further) and bill.reading(further) is not none
    }
  }

  claim (result == :begin) == bill.sheet.creases(fold).is_empty()
  claim if result == :no_words { bill.sheet.visible(fold).is_empty() }

  creased = Fold { pleats: bill.sheet.creases(fold) }
  if creased.pleats.is_empty() { return :begin }
  if bill.sheet.visible(fold).is_empty() { return :no_words }

  prove every further: Fold {
    every solution in solutions {
      if keeps_pleats(bill, fold, further) and solution.fold.pleats == bill.sheet.creases(further) {
        creased.leads_to(solution.fold)
      }
    }
  }

  if solutions.any(solution => creased.leads_to(solution.fold)) { :keep_folding } else { :no_reply }
}

// For one that he does. `account` is what the ledger shows before it's mailed.
pub fn forecast(account: Account, exchange: Exchange, rules: Rules) -> Text {
  claim if post.foretold(exchange, rules) is some(kind) {
    result.ends_with(" Next will come {kind.label}.")
  }

  // It warns of ruin just when the last letter would lose what the ledger holds out.
  claim result.ends_with(" This would end in ruin.")
    == (exchange.letter == 9
      and outlook(account, 9) != :ruin
      and ending.decide(exchange.after.standing, exchange.meaning) == :ruin)

  var words = "Mr. Pell will take this as {exchange.meaning.label}."
  for weighing in exchange.weighings {
    // No sentence but the warning ends in "in.".
    invariant words.size >= 3 and words[words.size - 3] != 'i'

    if verb(weighing.verdict) is some(does) {
      words.add(" It {does} your promise {weighing.promise.pledge.label}.")
    }
  }

  if exchange.after.promises.first_where(promise => promise.letter == exchange.letter)
      is some(made) {
    words.add(" It binds you {made.pledge.label}.")
  }

  if exchange.unfolding is some(unfolding) { words.add(" {warning(unfolding)}") }
  if post.foretold(exchange, rules) is some(kind) { words.add(" Next will come {kind.label}.") }

  prove words.size >= 3 and words[words.size - 3] != 'i'
  prove not words.ends_with(" This would end in ruin.")
  if bills.is_last(exchange.letter)
      and outlook(account, exchange.letter) != :ruin
      and ending.decide(exchange.after.standing, exchange.meaning) == :ruin {
    words.add(" This would end in ruin.")
  }

  words
}

table verb(verdict: Verdict) -> Str? {
  :kept     => "keeps"
  :strained => "strains"
  :broken   => "breaks"
  :standing => none
}

table warning(unfolding: Unfolding) -> Str {
  :sprang_open => "It's too thick to stay shut, so he'll see the back."
  :suspected   => "He'll be suspicious, and look at the back."
}

pub type Outlook = ruin | forgiveness_if_paid | forgiveness | romance

// What the ledger says an account is drifting toward, with this letter still to be sent.
pub fn outlook(account: Account, letter: Int) -> Outlook {
  // With the last bill in hand, a player who trusts the ledger gets the ending that it held out.
  claim every fold: Fold {
    if letter == 9 and account.receive(9, bills.tenth, fold) returns some(last) {
      reached = ending.decide(last.after.standing, last.meaning)
      match last.meaning {
        :invitation | :endearment => result != :romance or reached == :romance
        :payment => result is :ruin | :romance or reached == :forgiveness
        :plea => result != :forgiveness or reached == :forgiveness
        else => true
      }
    }
  }

  // It asks for a payment only where a plea would fail.
  claim every fold: Fold {
    if letter == 9 and account.receive(9, bills.tenth, fold) returns some(last) {
      if result == :forgiveness_if_paid and last.meaning == :plea {
        ending.decide(last.after.standing, last.meaning) == :ruin
      }
    }
  }

  // It's no gloomier than the figures, unless there's a promise to pay in the way.
  spec now = account.standing
  spec has_promised_to_pay = any promise in account.promises { promise.pledge == :money }
  claim if now.fondness >= 8 and now.trust >= 5 and result != :romance { has_promised_to_pay }
  claim if result == :forgiveness_if_paid { letter == 9 and has_promised_to_pay }
  claim if result == :ruin { now.debt > now.trust * 2 }

  // The next letter is itself weighed against the promises, and may cost the trust that it needs.
  after_loving = account.standing.after(account.effects_of(:endearment, letter))
  if ending.would_elope(account.standing) and ending.would_elope(after_loving) { return :romance }
  if not ending.would_forgive(account.standing) { return :ruin }

  after_pleading = account.standing.after(account.effects_of(:plea, letter))

  // The pencil on the last bill can't win back what a plea loses.
  prove bills.tenth.back.effect.debt == 0 and bills.tenth.back.effect.trust == 0
  prove every fold: Fold {
    if letter == 9 and account.receive(9, bills.tenth, fold) returns some(last) {
      if last.meaning == :plea {
        last.after.standing.debt == after_pleading.debt
          and last.after.standing.trust == after_pleading.trust
      }
    }
  }

  if ending.would_forgive(after_pleading) { :forgiveness } else { :forgiveness_if_paid }
}

// Whoever ends in Ruin was told so before the last letter went, by the ledger or by the desk.
pub proof fn nobody_is_ruined_unwarned(finished: Correspondence) {
  require finished.letters.size == 10

  spec before = finished.exchanges[8].after
  claim if finished.ending() == :ruin and outlook(before, 9) returns held_out {
    if forecast(before, finished.exchanges[9], finished.rules()) returns said {
      held_out == :ruin or said.ends_with(" This would end in ruin.")
    }
  }
}

// The first few phrases of a sentence.
pub data Hint { meaning: Meaning, phrases: List<Phrase>, is_whole: Bool }

pub fn Hint.text(self) -> Text {
  words = @phrases.map(phrase => phrase.words).join(" ")
  if @is_whole { "Try: {words}" } else { "Try: {words} …" }
}

// Gives away one more phrase of the best sentence that has this meaning.
pub fn next_hint(bill: Bill, meaning: Meaning, last: Hint?) -> Hint? {
  phrases = bill.sheet.visible(try bill.best_fold(meaning))
  known = if last is some(hint) and hint.meaning == meaning { hint.phrases.size } else { 0 }
  shown = min(known + 1, phrases.size)
  Hint { meaning, phrases: phrases[..shown], is_whole: shown == phrases.size }
}
