// Which bill comes next.
import ./bill { Bill, Kind }
import ./bills
import ./clerk { Exchange }
import ./ending
import ./older_saves { Rules }

pub const fondness_for_private_note = 6

// The four rules, of which the first that fits decides.
pub fn kind_earned_by(last: Exchange) -> Kind {
  spec now = last.after.standing
  spec has_offended = last.meaning == :insult
    or any weighing in last.weighings { weighing.verdict is :strained | :broken }
  spec is_in_favour = last.meaning == :payment or now.debt <= now.trust * 2

  claim (result == :private_note) == (not has_offended and now.fondness >= 6)
  claim (result == :courtesy) == (not has_offended and now.fondness < 6 and is_in_favour)
  claim (result == :threat) == (has_offended or (now.fondness < 6 and not is_in_favour))

  if last.meaning == :insult or last.weighings.any(weighing => weighing.verdict.is_lapse()) {
    return :threat
  }

  if last.after.standing.fondness >= fondness_for_private_note { return :private_note }
  if last.meaning == :payment or ending.would_forgive(last.after.standing) { return :courtesy }
  :threat
}

// The bill that has this place in a game, after the exchange just before it.
pub fn bill_for(letter: Int, last: read Exchange?, rules: Rules) -> Bill {
  require 0 <= letter < 10

  claim if rules != :threats_only and letter is 4 | 5 | 7 | 8 and last is some(before) {
    result.kind == rules.allow_for_age(kind_earned_by(before), before)
  } else {
    result == bills.chosen(letter, :threat)
  }

  claim result.date == bills.dates[letter]
  claim bills.all.has(result)

  before = last else return bills.chosen(letter, :ordinary)
  bills.chosen(letter, rules.allow_for_age(kind_earned_by(before), before))
}

// What the desk says will come after this exchange, if there's any choice.
pub fn foretold(last: Exchange, rules: Rules) -> Kind? {
  claim (result is not none) == (rules != :threats_only and last.letter is 3 | 4 | 6 | 7)
  claim if result is some(kind) { bill_for(last.letter + 1, last, rules).kind == kind }

  if not (rules.let_bills_vary() and bills.can_vary(last.letter + 1)) { return none }
  rules.allow_for_age(kind_earned_by(last), last)
}
