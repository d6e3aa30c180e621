// The bills, and the place that each has in a game.
import ./bill { Bill, Kind }
import ./courtesies
import ./early_bills
import ./late_bills
import ./private_notes

// The ten that come, in order, if every bill that could vary is a threat.
pub const fixed: List<Bill> = [
  early_bills.reminder,
  early_bills.second_notice,
  early_bills.charges,
  early_bills.inventory,
  early_bills.final_demand,
  late_bills.coal,
  late_bills.memorandum,
  late_bills.bailiffs,
  late_bills.summons,
  late_bills.closing,
]

const alternatives: List<Bill> = [
  courtesies.thanks,
  courtesies.calendar,
  courtesies.medal,
  courtesies.loan,
  private_notes.hours,
  private_notes.mittens,
  private_notes.violets,
  private_notes.penny,
]

pub const all: List<Bill> = fixed + alternatives

// The bill of this kind that has this place in a game. A place with no choice ignores the kind.
pub table chosen(letter: Int, kind: Kind) -> Bill {
  4 | :courtesy     => courtesies.thanks
  5 | :courtesy     => courtesies.calendar
  7 | :courtesy     => courtesies.medal
  8 | :courtesy     => courtesies.loan
  4 | :private_note => private_notes.hours
  5 | :private_note => private_notes.mittens
  7 | :private_note => private_notes.violets
  8 | :private_note => private_notes.penny
  _ | _             => fixed[letter]
}

pub fn is_last(letter: Int) -> Bool {
  claim result == (letter == 9)

  letter == fixed.size - 1
}

fn allows_three_meanings(bill: Bill) -> Bool { bill.foldable_meanings().size >= 3 }

// The build works these out by trying every fold of every bill, which is too much for one constant.
const fixed_allow_three: Bool = fixed.all(allows_three_meanings)
const alternatives_allow_three: Bool = alternatives.all(allows_three_meanings)

pub proof fn every_bill_allows_three_meanings() {
  claim fixed_allow_three and alternatives_allow_three
}
