// Reads the golden file, which lists every fold that can be mailed.
import ../bill { Kind, Meaning }
import ../bills
import ../sheet { Fold, Line }

// Each line has a bill's number, with its kind if it's a courtesy or a private note, a meaning, the
// pleated rows and columns, and the message. Players' saves hold these folds, so lines may be added
// but never changed.
const released_text: Str = embed "../golden/released_letters.txt"

pub data Released { letter: Int, kind: Kind, meaning: Meaning, fold: Fold, message: Text }

pub const released_letters: List<Released> = released_text.lines().map(read_released)

fn read_released(line: Str) -> Released {
  [name, meaning, pleats, message] = line.split('|').list() else panic("a column is missing")
  (number, kind) = name.trim().cut(' ')
  letter = (number.to_int() else panic("that's no bill")) - 1
  unnamed_kind = if bills.can_vary(letter) { "threat" } else { "ordinary" }
  Released {
    letter,
    kind: Kind.from_name(kind else unnamed_kind) else panic("that's no kind"),
    meaning: Meaning.from_name(meaning.trim()) else panic("that's no meaning"),
    fold: Fold { pleats: pleats.words().list().map(pleat_named) },
    message: message.trim(),
  }
}

fn pleat_named(name: Str) -> Line {
  number = name[1..].to_int() else panic("that's no pleat")
  if name.starts_with("r") { :row(number - 1) } else { :column(number - 1) }
}

// Every fold of a bill that can be mailed, without the cost of trying them all.
pub fn released_folds(letter: Int, kind: Kind) -> List<Fold> {
  released_letters.filter(it => it.letter == letter and it.kind == kind).map(it => it.fold)
}
