import ./bills
import ./sheet { Fold }

// The lightest fold that makes a bill say this sentence.
pub fn fold_for(letter: Int, sentence: Str) -> Fold {
  sheet = bills.all[letter].sheet
  folds = sheet.folds().filter(fold => sheet.message(fold) == sentence)
  folds.min_by(fold => fold.pleats.size) else panic("no fold says that")
}
