// What the desk tells the player about a fold before it's mailed.
import ./bill { Bill, Meaning, Solution }
import ./clerk { Exchange, Unfolding }
import ./promises { Verdict }
import ./sheet { Fold, Phrase }

// For a fold that the clerk doesn't understand.
pub fn way_forward(fold: Fold, message: Str, solutions: [Solution]) -> Str {
  if fold.pleats.is_empty() {
    return "This is still their demand. Press the red arrows to pleat words away."
  }

  if message.is_empty() { return "You have folded away every word. Let a pleat out." }
  if solutions.any(solution => fold.leads_to(solution.fold)) {
    return "There is a reply somewhere in these words. Keep folding."
  }

  "Mr. Pell would find no reply in these words. Let a pleat out."
}

// For one that he does.
pub fn forecast(exchange: Exchange) -> Text {
  var words = "Mr. Pell will take this as {exchange.meaning.label}."
  for weighing in exchange.weighings {
    if verb(weighing.verdict) is some(does) {
      words.add(" It {does} your promise {weighing.promise.pledge.label}.")
    }
  }

  if exchange.after.promises.first_where(promise => promise.letter == exchange.letter)
      is some(made) {
    words.add(" It binds you {made.pledge.label}.")
  }

  if exchange.unfolding is some(unfolding) { words.add(" {warning(unfolding)}") }
  words
}

table verb(verdict: Verdict) -> Str? {
  :kept     => "keeps"
  :strained => "strains"
  :broken   => "breaks"
  :standing => none
}

table warning(unfolding: Unfolding) -> Str {
  :sprang_open => "It's too thick to stay shut, so he'll see the back."
  :suspected   => "He'll be suspicious, and look at the back."
}

// The first few phrases of a sentence.
pub data Hint { meaning: Meaning, phrases: List<Phrase>, is_whole: Bool }

pub fn Hint.text(self) -> Text {
  words = @phrases.map(phrase => phrase.words).join(" ")
  if @is_whole { "Try: {words}" } else { "Try: {words} …" }
}

// Gives away one more phrase of the best sentence that has this meaning.
pub fn next_hint(bill: Bill, meaning: Meaning, last: Hint?) -> Hint? {
  phrases = bill.sheet.visible(try bill.best_fold(meaning))
  known = if last is some(hint) and hint.meaning == meaning { hint.phrases.size } else { 0 }
  shown = min(known + 1, phrases.size)
  Hint { meaning, phrases: phrases[..shown], is_whole: shown == phrases.size }
}
