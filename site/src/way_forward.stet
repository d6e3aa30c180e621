// What the desk says of a fold that the clerk doesn't understand.
import ./bill { Bill, Solution }
import ./sheet { Fold }

pub table WayForward | words: Str {
  begin              | "This is still their demand. Press the red arrows to pleat words away."
  no_words           | "You have folded away every word. Let a pleat out."
  keep_folding       | "There is a reply somewhere in these words. Keep folding."
  no_reply           | "Mr. Pell would find no reply in these words. Let a pleat out."
}

spec fn keeps_pleats(bill: Bill, fold: Fold, further: Fold) -> Bool {
  every line in fold.pleats { further.pleats.has(line) or not bill.sheet.has_line(line) }
}

// The desk finds the solutions once for each bill.
pub fn find(bill: Bill, fold: Fold, solutions: [Solution]) -> WayForward {
  proved require bill.solutions() returns _ and solutions == bill.solutions()

  // The player is never turned away from a reply, or sent to look for one that isn't there.
  claim if result == :no_reply {
    every further: Fold {
      if bill.reading(further) returns some(_) { not keeps_pleats(bill, fold, further) }
    }
  }

  claim if result == :keep_folding {
    any further: Fold {
      keeps_pleats(bill, fold, further) and bill.reading(further) is not none
    }
  }

  claim (result == :begin) == bill.sheet.creases(fold).is_empty()
  claim if result == :no_words { bill.sheet.visible(fold).is_empty() }

  creased = Fold { pleats: bill.sheet.creases(fold) }
  if creased.pleats.is_empty() { return :begin }
  if bill.sheet.visible(fold).is_empty() { return :no_words }

  prove every further: Fold {
    every solution in solutions {
      if keeps_pleats(bill, fold, further) and solution.fold.pleats == bill.sheet.creases(further) {
        creased.leads_to(solution.fold)
      }
    }
  }

  if solutions.any(solution => creased.leads_to(solution.fold)) { :keep_folding } else { :no_reply }
}
