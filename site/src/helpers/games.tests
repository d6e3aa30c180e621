// Makes folds and games without the page. A new game is one of today's, and an old game was begun
// before bills could vary, so it gets the threats.
import ../bill { Bill }
import ../bills
import ../correspondence { Correspondence, Mailed }
import ../sheet { Fold }

// The lightest fold that makes a bill say this sentence.
pub fn fold_on(bill: Bill, sentence: Str) -> Fold {
  folds = bill.sheet.folds().filter(fold => bill.sheet.message(fold) == sentence)
  folds.min_by(fold => fold.pleats.size) else panic("no fold says that")
}

pub fn new_game(sentences: [Text]) -> Correspondence { continued(Correspondence(), sentences) }

// Its first letter is from an old save, and the rest are mailed now.
pub fn old_game(sentences: [Text]) -> Correspondence {
  first = Mailed { pleats: fold_on(old_game_bills[0], sentences[0]).pleats }
  continued(correspondence.restore([first]), sentences[1..])
}

fn continued(begun: Correspondence, sentences: [Text]) -> Correspondence {
  var sent = begun
  for i, sentence in sentences {
    expect sent.ending() is none
    bill = sent.due() else panic("no bill is due")
    expect sent.mail(begun.letters.size + i, fold_on(bill, sentence))
  }

  sent
}

pub const old_game_bills: List<Bill> = List.filled_by(10, letter => bills.chosen(letter, :threat))

pub fn old_game_folds(sentences: [Text]) -> List<Fold> {
  List.filled_by(sentences.size, letter => fold_on(old_game_bills[letter], sentences[letter]))
}
