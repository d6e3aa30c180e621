// The bills, in the order that they arrive.
import ./bill { Bill }
import ./early_bills
import ./late_bills

pub const all: List<Bill> = [
  early_bills.reminder,
  early_bills.second_notice,
  early_bills.charges,
  early_bills.inventory,
  early_bills.final_demand,
  late_bills.coal,
  late_bills.memorandum,
  late_bills.bailiffs,
  late_bills.summons,
  late_bills.closing,
]

pub fn is_last(letter: Int) -> Bool {
  claim result == (letter == 9)

  letter == all.size - 1
}

// The build works this out by trying every fold of every bill.
const each_allows_three_meanings: Bool = all.all(bill => bill.foldable_meanings().size >= 3)

pub proof fn every_bill_allows_three_meanings() { claim each_allows_three_meanings }
