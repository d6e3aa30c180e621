// What the desk says will come of a letter that the clerk understands, before it's mailed.
import ./bill { Kind, Meaning }
import ./bills
import ./clerk { Account, Exchange, Unfolding }
import ./correspondence { Correspondence }
import ./ending
import ./older_saves { Rules }
import ./outlook
import ./post
import ./promises { Pledge, Verdict }

// One sentence of a forecast.
type Remark =
  | taken_as(Meaning)
  | keeps(Pledge)
  | strains(Pledge)
  | breaks(Pledge)
  | binds(Pledge)
  | unfolds(Unfolding)
  | next_comes(Kind)
  | ruin

fn Remark.words(self) -> Text {
  // No other remark can be taken for the warning.
  claim result.ends_with("ruin.") == (self == :ruin)

  match self {
    :taken_as(meaning) => "Mr. Pell will take this as {meaning.label}."
    :keeps(pledge) => "It keeps your promise {pledge.label}."
    :strains(pledge) => "It strains your promise {pledge.label}."
    :breaks(pledge) => "It breaks your promise {pledge.label}."
    :binds(pledge) => "It binds you {pledge.label}."
    :unfolds(:sprang_open) => "It's too thick to stay shut, so he'll see the back."
    :unfolds(:suspected) => "He'll be suspicious, and look at the back."
    :next_comes(kind) => "Next will come {kind.label}."
    :ruin => "This would end in ruin."
  }
}

// Whether this is the last letter, and would lose the better ending that the ledger holds out.
fn needs_warning(account: Account, exchange: Exchange) -> Bool {
  bills.is_last(exchange.letter)
    and outlook.of(account, exchange.letter) != :ruin
    and ending.decide(exchange.after.standing, exchange.meaning) == :ruin
}

fn remarks(account: Account, exchange: Exchange, rules: Rules) -> List<Remark> {
  claim result.first() == :taken_as(exchange.meaning)
  claim if post.foretold(exchange, rules) is some(kind) { result.last() == :next_comes(kind) }
  claim (result.last() == :ruin) == needs_warning(account, exchange)

  var said: List<Remark> = [:taken_as(exchange.meaning)]
  for weighing in exchange.weighings {
    pledge = weighing.promise.pledge
    match weighing.verdict {
      :kept => said.push(:keeps(pledge))
      :strained => said.push(:strains(pledge))
      :broken => said.push(:breaks(pledge))
      :standing => {}
    }
  }

  made = exchange.after.promises.first_where(promise => promise.letter == exchange.letter)
  if made is some(promise) { said.push(:binds(promise.pledge)) }
  if exchange.unfolding is some(unfolding) { said.push(:unfolds(unfolding)) }
  if post.foretold(exchange, rules) is some(kind) { said.push(:next_comes(kind)) }
  if needs_warning(account, exchange) { said.push(:ruin) }
  said
}

// `account` is what the ledger shows before the letter is mailed.
pub fn text(account: Account, exchange: Exchange, rules: Rules) -> Text {
  claim if post.foretold(exchange, rules) is some(kind) {
    result.ends_with(" Next will come {kind.label}.")
  }

  // It warns of ruin just when the last letter would lose what the ledger holds out.
  claim result.ends_with(" This would end in ruin.")
    == (exchange.letter == 9
      and outlook.of(account, 9) != :ruin
      and ending.decide(exchange.after.standing, exchange.meaning) == :ruin)

  written_out(remarks(account, exchange, rules))
}

fn written_out(said: [Remark]) -> Text {
  claim if said.last() is some(last) {
    if said.size == 1 { result == last.words() } else { result.ends_with(" {last.words()}") }
  }

  said.map(remark => remark.words()).join(" ")
}

// Whoever ends in Ruin was told so before the last letter went, by the ledger or by the desk.
pub proof fn nobody_is_ruined_unwarned(finished: Correspondence) {
  require finished.letters.size == 10

  spec before = finished.exchanges[8].after
  claim if finished.ending() == :ruin and outlook.of(before, 9) returns held_out {
    if text(before, finished.exchanges[9], finished.rules()) returns said {
      held_out == :ruin or said.ends_with(" This would end in ruin.")
    }
  }
}
