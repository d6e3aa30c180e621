// A bill, and the sentences in it that the clerk understands.
import json { Json }
import ./sheet { Fold, Sheet }
import ./standing { Effect }

pub table Meaning | label: Str {
  apology         | "an apology"
  promise         | "a promise"
  payment         | "a payment"
  plea            | "a plea"
  invitation      | "an invitation"
  endearment      | "an endearment"
  insult          | "an insult"
}

// Four of the ten bills come as a threat, a courtesy or a private note. The rest are ordinary.
pub table Kind | label: Str {
  ordinary     | "a bill"
  threat       | "a threat"
  courtesy     | "a courtesy"
  private_note | "a private note"
}

pub Kind is Json

// Sentences that the clerk takes in one way, and an answer that fits every one of them. A meaning
// may have several readings, and its best sentence is the first of the first.
pub data Reading { meaning: Meaning, sentences: List<Text>, answer: Text }

// Having no other paper, the player has pencilled something private on the back of each bill.
pub data Jotting { words: Text, answer: Text, effect: Effect }

pub data Bill {
  title: Text,
  date: Text,
  kind: Kind = :ordinary,
  sheet: Sheet,
  readings: List<Reading>,
  holds_pleats: Int,
  back: Jotting,
}

// A fold that the clerk understands.
pub data Solution { fold: Fold, meaning: Meaning }

pub fn Bill.reading(self, fold: Fold) -> Reading? {
  spec message = @sheet.message(fold)
  claim if result is some(found) { @readings.has(found) and found.sentences.has(message) }
  claim if result is none {
    every other in @readings { not other.sentences.has(message) }
  }

  sentence = @sheet.message(fold)
  @readings.first_where(reading => reading.sentences.has(sentence))
}

pub fn Bill.meanings(self) -> List<Meaning> {
  Meaning.all.filter(meaning => @readings.any(reading => reading.meaning == meaning))
}

pub fn Bill.springs_open(self, fold: Fold) -> Bool { @sheet.creases(fold).size > @holds_pleats }

pub fn Bill.solutions(self) -> List<Solution> {
  claim every solution in result { @reading(solution.fold)?.meaning == solution.meaning }

  // No fold that the clerk understands is missed.
  claim every fold: Fold {
    if @reading(fold) returns some(reading) {
      any solution in result {
        solution.fold.pleats == @sheet.creases(fold) and solution.meaning == reading.meaning
      }
    }
  }

  var found = List<Solution>()
  folds = @sheet.folds()
  for at, fold in folds {
    invariant every tried in folds[..at] {
      if @reading(tried) is some(reading) {
        any solution in found {
          solution.fold == tried and solution.meaning == reading.meaning
        }
      }
    }

    if @reading(fold) is some(reading) { found.push(Solution { fold, meaning: reading.meaning }) }
  }

  prove every fold: Fold {
    every tried in folds {
      if tried.pleats == @sheet.creases(fold) and @reading(fold) returns some(reading) {
        @reading(tried) == reading
      }
    }
  } by {
    sheet.only_creases_matter(@sheet, fold, tried)
  }

  found
}

pub fn Bill.best_fold(self, meaning: Meaning) -> Fold? {
  reading = try @readings.first_where(reading => reading.meaning == meaning)
  @sheet.folds().first_where(fold => @sheet.message(fold) == reading.sentences[0])
}

// The meanings that some fold really gives, whatever the bill's readings may list.
pub fn Bill.foldable_meanings(self) -> List<Meaning> {
  claim every meaning in result {
    any fold: Fold { @reading(fold)?.meaning == meaning }
  }

  // None is counted twice.
  claim result.all_distinct(meaning => meaning)

  solutions = @solutions()
  Meaning.all.filter(meaning => solutions.any(solution => solution.meaning == meaning))
}
