// The hints, which spell a sentence out a phrase at a time.
import ./bill { Bill, Meaning }
import ./sheet { Phrase }

// The first few phrases of a sentence.
pub data Hint { meaning: Meaning, phrases: List<Phrase>, is_whole: Bool }

pub fn Hint.text(self) -> Text {
  words = @phrases.map(phrase => phrase.words).join(" ")
  if @is_whole { "Try: {words}" } else { "Try: {words} …" }
}

// Gives away one more phrase of the best sentence that has this meaning.
pub fn next_hint(bill: Bill, meaning: Meaning, last: Hint?) -> Hint? {
  phrases = bill.sheet.visible(try bill.best_fold(meaning))
  known = if last is some(hint) and hint.meaning == meaning { hint.phrases.size } else { 0 }
  shown = min(known + 1, phrases.size)
  Hint { meaning, phrases: phrases[..shown], is_whole: shown == phrases.size }
}
