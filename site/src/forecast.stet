// What the desk says will come of a letter that the clerk understands, before it's mailed.
import ./bills
import ./clerk { Account, Exchange, Unfolding }
import ./correspondence { Correspondence }
import ./ending
import ./older_saves { Rules }
import ./outlook
import ./post
import ./promises { Verdict }

// `account` is what the ledger shows before it's mailed.
pub fn text(account: Account, exchange: Exchange, rules: Rules) -> Text {
  claim if post.foretold(exchange, rules) is some(kind) {
    result.ends_with(" Next will come {kind.label}.")
  }

  // It warns of ruin just when the last letter would lose what the ledger holds out.
  claim result.ends_with(" This would end in ruin.")
    == (exchange.letter == 9
      and outlook.of(account, 9) != :ruin
      and ending.decide(exchange.after.standing, exchange.meaning) == :ruin)

  var words = "Mr. Pell will take this as {exchange.meaning.label}."
  for weighing in exchange.weighings {
    // No sentence but the warning ends in "in.".
    invariant words.size >= 3 and words[words.size - 3] != 'i'

    if verb(weighing.verdict) is some(does) {
      words.add(" It {does} your promise {weighing.promise.pledge.label}.")
    }
  }

  if exchange.after.promises.first_where(promise => promise.letter == exchange.letter)
      is some(made) {
    words.add(" It binds you {made.pledge.label}.")
  }

  if exchange.unfolding is some(unfolding) { words.add(" {warning(unfolding)}") }
  if post.foretold(exchange, rules) is some(kind) { words.add(" Next will come {kind.label}.") }

  prove words.size >= 3 and words[words.size - 3] != 'i'
  prove not words.ends_with(" This would end in ruin.")
  if bills.is_last(exchange.letter)
      and outlook.of(account, exchange.letter) != :ruin
      and ending.decide(exchange.after.standing, exchange.meaning) == :ruin {
    words.add(" This would end in ruin.")
  }

  words
}

table verb(verdict: Verdict) -> Str? {
  :kept     => "keeps"
  :strained => "strains"
  :broken   => "breaks"
  :standing => none
}

table warning(unfolding: Unfolding) -> Str {
  :sprang_open => "It's too thick to stay shut, so he'll see the back."
  :suspected   => "He'll be suspicious, and look at the back."
}

// Whoever ends in Ruin was told so before the last letter went, by the ledger or by the desk.
pub proof fn nobody_is_ruined_unwarned(finished: Correspondence) {
  require finished.letters.size == 10

  spec before = finished.exchanges[8].after
  claim if finished.ending() == :ruin and outlook.of(before, 9) returns held_out {
    if text(before, finished.exchanges[9], finished.rules()) returns said {
      held_out == :ruin or said.ends_with(" This would end in ruin.")
    }
  }
}
