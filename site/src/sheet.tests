const sample = Sheet("a | b | c c\nd | e | f\ng | h | i")

fn said(pleats: List<Line>) -> Text { sample.message(Fold { pleats }) }

expect said([]) == "a b c c d e f g h i"
expect said([:row(1)]) == "a b c c g h i"
expect said([:column(0)]) == "b c c e f h i"
expect said([:column(1), :row(0)]) == "d f g i"
expect said([:row(2), :row(0), :row(1)]) == ""

test "a pleat that's made and let out leaves the others as they were" {
  var fold = Fold { pleats: [:row(1)] }
  fold.toggle(:column(1))
  expect sample.message(fold) == "a c c g i"
  fold.toggle(:column(1))
  expect fold == Fold { pleats: [:row(1)] }
}

test "a fold leads to those that keep all its pleats" {
  fold = Fold { pleats: [:row(1)] }
  expect fold.leads_to(fold) and fold.leads_to(Fold { pleats: [:column(0), :row(1)] })
  expect not fold.leads_to(Fold { pleats: [:column(1)] })
}

test "three rows and three columns fold in 64 ways" {
  expect sample.folds().size == 64 and Set.of(sample.folds()).size == 64
}

test "a line is creased once however often it's listed, and only if the sheet has it" {
  fold = Fold { pleats: [:column(2), :row(1), :row(3), :row(1), :column(3), :row(-1)] }
  expect sample.creases(fold) == [:row(1), :column(2)]
}
