// The allowance for games that were saved by earlier releases. Today's rules are in post.stet, and
// a game that's begun today needs nothing here.
//
// A save holds only pleats, and its bills are worked out again each time that it's opened. If
// today's rules brought another bill than the one that came, the letter that was folded from it
// would be lost. So each letter still brings the bill that it would have when it was mailed.
import ./bill { Bill, Kind }
import ./bills
import ./clerk { Exchange }
import ./correspondence { Mailed }
import ./ending
import ./post

// Which rules decide the bill that follows a letter.
pub type Rules =
  | todays
  // The third rule didn't yet name payments, so it went by the ledger alone.
  | payments_unthanked
  // Bills didn't yet vary. A game that was begun then keeps to these rules until it ends.
  | threats_only

// A letter shows its age by what its save lacks. Before the first letter, the rules are today's.
pub fn rules_after(last: read Mailed?) -> Rules {
  claim (result == :threats_only) == (last is some(mailed) and mailed.kind is none)
  claim (result == :payments_unthanked)
    == (last is some(mailed) and mailed.kind is not none and not mailed.has_payment_rule)

  mailed = last else return :todays
  if mailed.kind is none { return :threats_only }
  if mailed.has_payment_rule { :todays } else { :payments_unthanked }
}

// The rules for a letter that's mailed now, after one that had these.
pub table Rules.from_now_on(self) -> Rules {
  :todays or :payments_unthanked => :todays
  :threats_only                  => :threats_only
}

pub fn Rules.let_bills_vary(self) -> Bool { self != :threats_only }

// The kind of bill that follows an exchange, if today's rules would bring `earned`.
pub fn Rules.allow_for_age(self, earned: Kind, last: Exchange) -> Kind {
  claim if self == :todays { result == earned }

  match self {
    :todays => earned
    :payments_unthanked => {
      is_only_thanks = earned == :courtesy and not ending.would_forgive(last.after.standing)
      if is_only_thanks { :threat } else { earned }
    }
    :threats_only => :threat
  }
}

// A game whose bills don't vary goes on leaving their kinds out, since that's how it's known.
pub fn Rules.kind_to_save(self, bill: Bill) -> Kind? {
  if @let_bills_vary() { bill.kind } else { none }
}

// The first letter settles whether a game's bills vary, and a later one can't disagree.
pub fn can_follow(mailed: Mailed, last: read Mailed?) -> Bool {
  last is none or rules_after(mailed).let_bills_vary() == rules_after(last).let_bills_vary()
}

// These are the four rules as they were before payments were thanked.
pub proof fn an_unthanked_letter_goes_by_the_ledger_alone(last: Exchange) {
  spec now = last.after.standing
  spec has_offended = last.meaning == :insult
    or any weighing in last.weighings { weighing.verdict is :strained | :broken }
  spec is_in_favour = now.debt <= now.trust * 2

  claim if Rules.payments_unthanked.allow_for_age(post.kind_earned_by(last), last) returns kind {
    (kind == :private_note) == (not has_offended and now.fondness >= 6)
      and (kind == :courtesy) == (not has_offended and now.fondness < 6 and is_in_favour)
      and (kind == :threat) == (has_offended or (now.fondness < 6 and not is_in_favour))
  }
}

// No letter is lost from any game that was saved before bills could vary.
pub proof fn an_old_game_is_restored_whole(letters: [Mailed]) {
  require letters.size <= 10
  require every letter, mailed in letters {
    bill = bills.chosen(letter, :threat)
    mailed.kind is none
      and any reading in bill.readings { reading.sentences.has(bill.sheet.message(mailed.fold())) }
  }

  claim if correspondence.restore(letters) returns restored { restored.letters == letters }
}
