// The bills, and the place that each has in a game.
import ./bill { Bill, Kind }
import ./courtesies
import ./early_bills
import ./late_bills
import ./private_notes

type Place = always(Bill) | one_of(threat: Bill, courtesy: Bill, private_note: Bill)

// There's a place for each letter, in order.
const places: List<Place> = [
  :always(early_bills.reminder),
  :always(early_bills.second_notice),
  :always(early_bills.charges),
  :always(early_bills.inventory),
  :one_of(early_bills.final_demand, courtesies.thanks, private_notes.hours),
  :one_of(late_bills.coal, courtesies.calendar, private_notes.mittens),
  :always(late_bills.memorandum),
  :one_of(late_bills.bailiffs, courtesies.medal, private_notes.violets),
  :one_of(late_bills.summons, courtesies.loan, private_notes.penny),
  :always(late_bills.closing),
]

fn Place.choices(self) -> List<Bill> {
  match self {
    :always(bill) => [bill]
    :one_of(threat, courtesy, private_note) => [threat, courtesy, private_note]
  }
}

pub const all: List<Bill> = places.flat_map(place => place.choices())

pub const in_a_game = places.size

// The date of each place, whichever of its bills comes.
pub const dates: List<Text> = places.map(place => place.choices()[0].date)

pub fn is_last(letter: Int) -> Bool {
  claim result == (letter == 9)

  letter == in_a_game - 1
}

pub fn can_vary(letter: Int) -> Bool {
  claim result == (letter is 4 | 5 | 7 | 8)

  places.get(letter) is some(:one_of(_, _, _))
}

// The bill of this kind that has this place in a game. A place with no choice ignores the kind, and
// one that has no ordinary bill gives its threat instead.
pub fn chosen(letter: Int, kind: Kind) -> Bill {
  match places[letter] {
    :always(bill) => bill
    :one_of(threat, courtesy, private_note) => match kind {
      :ordinary | :threat => threat
      :courtesy => courtesy
      :private_note => private_note
    }
  }
}

pub const tenth: Bill = chosen(9, :ordinary)

fn allows_three_meanings(bill: Bill) -> Bool { bill.foldable_meanings().size >= 3 }

// The build works these out by trying every fold of every bill, which is too much for one constant.
const earlier_allow_three: Bool = all[..all.size / 2].all(allows_three_meanings)
const later_allow_three: Bool = all[all.size / 2..].all(allows_three_meanings)

pub proof fn every_bill_allows_three_meanings() { claim earlier_allow_three and later_allow_three }
