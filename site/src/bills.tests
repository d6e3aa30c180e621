import ./sheet { Fold, Line }

test "every sentence that the clerk knows can be folded, and has just one meaning" {
  bill = all[each(0..all.size)]
  messages = Set.of(bill.sheet.folds().map(fold => bill.sheet.message(fold)))
  sentences = bill.readings.flat_map(reading => reading.sentences)
  expect sentences.filter(sentence => not messages.has(sentence)) == []
  expect Set.of(sentences).size == sentences.size
}

test "a bill lists each meaning that it allows once, and there are at least three" {
  bill = all[each(0..all.size)]
  expect bill.meanings() == bill.foldable_meanings()
  expect bill.meanings().size >= 3
}

test "no phrase is blank" {
  bill = all[each(0..all.size)]
  expect bill.sheet.rows.all(row => row.all(words => not words.is_blank()))
}

test "a bill is a rectangle, and is no reply until it's folded" {
  bill = all[each(0..all.size)]
  expect bill.sheet.rows.all(row => row.size == bill.sheet.width())
  expect bill.reading(Fold {}) is none
}

test "one pleat turns a refusal into a promise, and another turns it into nonsense" {
  var fold = Fold { pleats: [:column(1), :column(2), :row(4)] }
  expect all[0].reading(fold)?.meaning == :insult
  fold.toggle(:row(2))
  expect all[0].reading(fold)?.meaning == :promise
  fold.toggle(:column(2))
  expect all[0].reading(fold) is none
}

test "every bill can be sent shut, and can be made to spring open" {
  bill = all[each(0..all.size)]
  expect bill.solutions().any(solution => bill.springs_open(solution.fold))
  expect bill.solutions().any(solution => not bill.springs_open(solution.fold))
}

test "the sentence that's hinted at springs open only if all with its meaning do" {
  bill = all[each(0..all.size)]
  for solution in bill.solutions() {
    best = bill.best_fold(solution.meaning) else panic("there's no hint")
    expect bill.springs_open(solution.fold) or not bill.springs_open(best)
  }
}

test "a promise to pay can always be kept with the very next letter" {
  letter = each(0..all.size)
  if all[letter].foldable_meanings().has(:promise) {
    expect all[letter + 1].foldable_meanings().has(:payment)
  }
}

// Each line has a bill's number, a meaning, the pleated rows and columns, and the message. Players'
// saves hold these folds, so lines may be added but never changed.
const released_letters: Str = embed "golden/released_letters.txt"

fn pleat_named(name: Str) -> Line {
  number = name[1..].to_int() else panic("that's no pleat")
  if name.starts_with("r") { :row(number - 1) } else { :column(number - 1) }
}

test "every letter that could ever be mailed still can, with the same words and meaning" {
  for line in released_letters.lines() {
    [number, meaning, pleats, message] = line.split('|').list() else panic("a column is missing")
    bill = all[(number.trim().to_int() else panic("that's no bill")) - 1]
    fold = Fold { pleats: pleats.words().list().map(pleat_named) }
    expect bill.sheet.message(fold) == message.trim()
    expect bill.reading(fold)?.meaning.name == meaning.trim()
  }
}
