// A sheet of phrases, and what it says once some of its rows and columns are pleated away.
import json { Json }

pub type Line = row(Int) | column(Int)
pub Line is Json

// The lines that are pleated away. With none, the sheet is flat.
pub data Fold { pleats: List<Line> = [] }
pub Fold is Json

pub data Phrase { row: Int, column: Int, words: Text }

// It's a rectangle, so every phrase has a column that can be pleated.
pub data Sheet { rows: List<List<Text>> } where rows.all(row => row.size == rows[0].size)

pub fn Fold.hides(self, line: Line) -> Bool { @pleats.has(line) }

pub fn Fold.shows(self, row: Int, column: Int) -> Bool {
  not @hides(:row(row)) and not @hides(:column(column))
}

// Pleats a line that's flat, or lets out one that's pleated.
pub fn Fold.toggle(edit self, line: Line) {
  claim @hides(line) != old @hides(line)
  claim every other: Line { other == line or @hides(other) == old @hides(other) }

  if @hides(line) { @pleats.retain(pleat => pleat != line) } else { @pleats.push(line) }
}

// Whether `other` can be made from this fold without letting out a pleat.
pub fn Fold.leads_to(self, other: Fold) -> Bool { @pleats.all(pleat => other.hides(pleat)) }

// Reads a sheet that has a row on each line, and a bar between phrases.
pub fn Sheet.new(text: Str) -> Sheet {
  Sheet { rows: text.lines().map(line => line.split('|').list().map(words => Text(words.trim()))) }
}

pub fn Sheet.width(self) -> Int { @rows.first()?.size else 0 }

pub spec fn Sheet.has_line(self, line: Line) -> Bool {
  match line {
    :row(row) => 0 <= row < @rows.size
    :column(column) => @rows.size > 0 and 0 <= column < @rows[0].size
  }
}

pub fn Sheet.lines(self) -> List<Line> {
  claim every line: Line { result.has(line) == @has_line(line) }
  claim result.all_distinct(line => line)

  List.filled_by(@rows.size, i => Line.row(i)) + List.filled_by(@width(), i => Line.column(i))
}

// The pleats that are really in the paper. A saved fold may have been edited to list a line twice,
// or one that the sheet hasn't got.
pub fn Sheet.creases(self, fold: Fold) -> List<Line> {
  claim every line: Line {
    result.has(line) == (@has_line(line) and fold.pleats.has(line))
  }

  claim result.all_distinct(line => line)

  @lines().filter(line => fold.hides(line))
}

spec fn is_read_before(first: Phrase, second: Phrase) -> Bool {
  first.row < second.row or (first.row == second.row and first.column < second.column)
}

pub fn Sheet.visible(self, fold: Fold) -> List<Phrase> {
  // Each phrase is printed at that place on the sheet, and is in no pleat.
  claim every phrase in result {
    0 <= phrase.row < @rows.size
      and 0 <= phrase.column < @rows[phrase.row].size
      and phrase.words == @rows[phrase.row][phrase.column]
      and not fold.pleats.has(:row(phrase.row))
      and not fold.pleats.has(:column(phrase.column))
  }

  // No phrase outside the pleats is left out.
  claim every row in 0..@rows.size {
    every column in 0..@rows[row].size {
      fold.pleats.has(:row(row))
        or fold.pleats.has(:column(column))
        or result.has(Phrase { row, column, words: @rows[row][column] })
    }
  }

  // They're in reading order, so none comes twice.
  claim every i in 1..result.size { is_read_before(result[i - 1], result[i]) }

  var phrases = List<Phrase>()
  for row, printed in @rows {
    for column, words in printed {
      if fold.shows(row, column) { phrases.push(Phrase { row, column, words }) }
    }
  }

  phrases
}

pub fn Sheet.message(self, fold: Fold) -> Text {
  claim result == @visible(fold).map(phrase => phrase.words).join(" ")

  @visible(fold).map(phrase => phrase.words).join(" ")
}

// The order of a fold's pleats doesn't matter, and nor do any that are repeated or off the sheet.
pub proof fn only_creases_matter(sheet: Sheet, one: Fold, other: Fold) {
  require every line: Line {
    if sheet.has_line(line) { one.hides(line) == other.hides(line) }
  }

  claim sheet.creases(one) == sheet.creases(other)
  claim sheet.visible(one) == sheet.visible(other)
  claim sheet.message(one) == sheet.message(other)

  filter_same(sheet.lines(), line => one.hides(line), line => other.hides(line))
  same_phrases_read_alike(sheet.visible(one), sheet.visible(other))
}

// There's just one way to put some phrases in reading order.
proof fn same_phrases_read_alike(these: [Phrase], those: [Phrase]) {
  require every i in 1..these.size { is_read_before(these[i - 1], these[i]) }
  require every i in 1..those.size { is_read_before(those[i - 1], those[i]) }
  require every phrase in these { those.has(phrase) }
  require every phrase in those { these.has(phrase) }

  claim these == those

  if these.size > 0 and those.size > 0 {
    prove every i in 1..these.size { is_read_before(these[0], these[i]) }

    // Each list begins with the earliest of the phrases.
    prove these[0] == those[0]
    same_phrases_read_alike(these[1..], those[1..])
  }
}

// Every way to fold the sheet. Ten lines make 1,024, which is few enough to try them all.
pub fn Sheet.folds(self) -> List<Fold> {
  claim every fold: Fold {
    any listed in result { listed.pleats == @creases(fold) }
  }

  lines = @lines()
  var folds: List<Fold> = [Fold {}]
  for at, line in lines {
    invariant every fold: Fold {
      any listed in folds {
        listed.pleats == lines[..at].filter(done => fold.hides(done))
      }
    }

    folds.append(folds.map(fold => Fold { pleats: fold.pleats + [line] }))
  }

  folds
}
