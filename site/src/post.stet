// Which bill comes next.
import ./bill { Bill, Kind }
import ./bills
import ./clerk { Exchange }
import ./ending

pub const fondness_for_private_note = 6

// The four rules, of which the first that fits decides. For a letter that was mailed before the
// third rule named payments, that rule goes by the ledger alone.
pub fn kind_earned_by(last: Exchange, has_payment_rule: Bool) -> Kind {
  spec now = last.after.standing
  spec has_offended = last.meaning == :insult
    or any weighing in last.weighings { weighing.verdict is :strained | :broken }
  spec is_in_favour = (has_payment_rule and last.meaning == :payment) or now.debt <= now.trust * 2

  claim (result == :private_note) == (not has_offended and now.fondness >= 6)
  claim (result == :courtesy) == (not has_offended and now.fondness < 6 and is_in_favour)
  claim (result == :threat) == (has_offended or (now.fondness < 6 and not is_in_favour))

  if last.meaning == :insult or last.weighings.any(weighing => weighing.verdict.is_lapse()) {
    return :threat
  }

  if last.after.standing.fondness >= fondness_for_private_note { return :private_note }
  if has_payment_rule and last.meaning == :payment { return :courtesy }
  if ending.would_forgive(last.after.standing) { :courtesy } else { :threat }
}

// The bill that has this place in a game, after the exchange just before it.
pub fn bill_for(
  letter: Int,
  last: read Exchange?,
  has_fixed_bills: Bool,
  has_payment_rule: Bool,
) -> Bill {
  require 0 <= letter < 10

  claim if not has_fixed_bills and letter is 4 | 5 | 7 | 8 and last is some(before) {
    result.kind == kind_earned_by(before, has_payment_rule)
  } else {
    result == bills.fixed[letter]
  }

  claim result.date == bills.fixed[letter].date
  claim bills.all.has(result)

  if not has_fixed_bills and last is some(before) {
    return bills.chosen(letter, kind_earned_by(before, has_payment_rule))
  }

  bills.fixed[letter]
}

// What the desk says will come after this exchange, if it's mailed now and there's any choice.
pub fn foretold(last: Exchange, has_fixed_bills: Bool) -> Kind? {
  claim (result is not none) == (not has_fixed_bills and last.letter is 3 | 4 | 6 | 7)
  claim if result is some(kind) {
    bill_for(last.letter + 1, last, has_fixed_bills, true).kind == kind
  }

  if has_fixed_bills or bills.fixed.get(last.letter + 1)?.kind != :threat { return none }
  kind_earned_by(last, true)
}
