// A drag that begins on a phrase. Sideways it pleats the column, and up or down it pleats the row.
import ./sheet { Line }

// These are in pixels.
const slack = 6.0
const full_pull = 56.0

pub data Pinch {
  pointer: Int,
  row: Int,
  column: Int,
  from_x: F64,
  from_y: F64,
  line: Line? = none,
  depth: F64 = 0.0,
}

// The first real movement chooses the line, so a wobbling hand can't switch to the other.
pub fn Pinch.move_to(edit self, x: F64, y: F64) {
  (across, down) = ((x - @from_x).abs(), (y - @from_y).abs())
  if @line is none {
    if max(across, down) < slack { return }
    @line = if across > down { Line.column(@column) } else { Line.row(@row) }
  }

  pulled = if @line is some(:column(_)) { across } else { down }
  @depth = min(pulled / full_pull, 1.0)
}

// The line that stays pleated if the pinch is let go now. A shallow one springs back.
pub fn Pinch.creased(self) -> Line? {
  if @depth >= 0.5 { @line } else { none }
}
