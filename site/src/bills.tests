import ./bill { Meaning }
import ./helpers/released { released_letters }
import ./sheet { Fold }

test "every sentence that the clerk knows can be folded, and has just one meaning" {
  bill = all[each(0..all.size)]
  messages = Set.of(bill.sheet.folds().map(fold => bill.sheet.message(fold)))
  sentences = bill.readings.flat_map(reading => reading.sentences)
  expect sentences.filter(sentence => not messages.has(sentence)) == []
  expect Set.of(sentences).size == sentences.size
}

test "a bill lists each meaning that it allows once, and there are at least three" {
  bill = all[each(0..all.size)]
  expect bill.meanings() == bill.foldable_meanings()
  expect bill.meanings().size >= 3
}

test "no phrase is blank" {
  bill = all[each(0..all.size)]
  expect bill.sheet.rows.all(row => row.all(words => not words.is_blank()))
}

test "a bill is a rectangle, and is no reply until it's folded" {
  bill = all[each(0..all.size)]
  expect bill.sheet.rows.all(row => row.size == bill.sheet.width())
  expect bill.reading(Fold {}) is none
}

test "one pleat turns a refusal into a promise, and another turns it into nonsense" {
  var fold = Fold { pleats: [:column(1), :column(2), :row(4)] }
  expect all[0].reading(fold)?.meaning == :insult
  fold.toggle(:row(2))
  expect all[0].reading(fold)?.meaning == :promise
  fold.toggle(:column(2))
  expect all[0].reading(fold) is none
}

test "every bill can be sent shut, and can be made to spring open" {
  bill = all[each(0..all.size)]
  expect bill.solutions().any(solution => bill.springs_open(solution.fold))
  expect bill.solutions().any(solution => not bill.springs_open(solution.fold))
}

test "the sentence that's hinted at springs open only if all with its meaning do" {
  bill = all[each(0..all.size)]
  for solution in bill.solutions() {
    best = bill.best_fold(solution.meaning) else panic("there's no hint")
    expect bill.springs_open(solution.fold) or not bill.springs_open(best)
  }
}

test "a promise to pay can always be kept with the very next letter" {
  letter = each(0..in_a_game)
  if Kind.all.any(kind => chosen(letter, kind).meanings().has(:promise)) {
    expect Kind.all.all(kind => chosen(letter + 1, kind).foldable_meanings().has(:payment))
  }
}

test "a courtesy has its threat's date and meanings" {
  letter = each(4, 5, 7, 8)
  (threat, courtesy) = (chosen(letter, :threat), chosen(letter, :courtesy))
  expect threat.kind == :threat and courtesy.kind == :courtesy
  expect courtesy.date == threat.date and courtesy.meanings() == threat.meanings()
}

test "a private note has them too, but with no plea, and with an invitation and an endearment" {
  letter = each(4, 5, 7, 8)
  (threat, note) = (chosen(letter, :threat), chosen(letter, :private_note))
  expect note.kind == :private_note and note.date == threat.date
  expect note.meanings() == Meaning.all.filter(meaning => {
    meaning is :invitation | :endearment or (meaning != :plea and threat.meanings().has(meaning))
  })
}

const alternatives: List<Bill> = all.filter(bill => bill.kind is :courtesy | :private_note)

expect all.size == 18 and alternatives.size == 8

test "an alternative has 16 sentences, and the hints at each meaning lead to one that stays shut" {
  bill = alternatives[each(0..alternatives.size)]
  expect bill.readings.sum(reading => reading.sentences.size) >= 16
  for meaning in bill.meanings() {
    expect not bill.springs_open(bill.best_fold(meaning) else panic("there's no hint"))
  }
}

test "an alternative's pencil moves trust or fondness by 1 or 2, for better or worse" {
  backs = alternatives.map(bill => bill.back.effect)
  for back in backs {
    expect (back.trust.abs(), back.fondness.abs()) is (1 | 2, 0) | (0, 1 | 2)
  }

  expect backs.any(back => back.is_gain()) and backs.any(back => back.is_loss())
}

test "no two bills share a title, a puzzle, a pencil or an answer" {
  expect Set.of(all.map(bill => bill.title)).size == all.size
  expect Set.of(all.map(bill => bill.sheet.message(Fold {}))).size == all.size
  expect Set.of(all.map(bill => bill.back.words)).size == all.size
  answers = all.flat_map(bill => bill.readings.map(reading => reading.answer) + [bill.back.answer])
  expect Set.of(answers).size == answers.size
}

expect released_letters.size == all.sum(bill => bill.solutions().size)

test "every letter that could ever be mailed still can, with the same words and meaning" {
  for released in released_letters {
    bill = chosen(released.letter, released.kind)
    expect bill.sheet.message(released.fold) == released.message
    expect bill.reading(released.fold)?.meaning == released.meaning
  }
}
