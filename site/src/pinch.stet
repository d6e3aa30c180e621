// A drag that begins on a phrase. Sideways it pleats the column, and up or down it pleats the row.
import ./sheet { Fold, Line }

// These are in pixels.
const slack = 6.0
const full_pull = 56.0

pub data Pinch {
  pointer: Int,
  row: Int,
  column: Int,
  from_x: F64,
  from_y: F64,
  line: Line? = none,
  depth: F64 = 0.0,
}

// The first real movement chooses the line, so a wobbling hand can't switch to the other.
pub fn Pinch.move_to(edit self, x: F64, y: F64) {
  (across, down) = ((x - @from_x).abs(), (y - @from_y).abs())
  if @line is none {
    if max(across, down) < slack { return }
    @line = if across > down { Line.column(@column) } else { Line.row(@row) }
  }

  pulled = if @line is some(:column(_)) { across } else { down }
  @depth = min(pulled / full_pull, 1.0)
}

// Letting go opens a pleat that was pressed, or sets one that was pulled at least halfway.
pub fn Pinch.line_to_toggle(self, fold: Fold) -> Line? {
  if fold.hides(:row(@row)) { return Line.row(@row) }
  if fold.hides(:column(@column)) { return Line.column(@column) }
  if @depth >= 0.5 { @line } else { none }
}
