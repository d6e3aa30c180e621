// The bill as a sheet of paper, with a tab to pleat each row and column.
import icons { Icon }
import ./bill { Bill }
import ./pinch { Pinch }
import ./sheet { Fold, Line, Phrase }

const letterhead_width = 600

pub view Paper(bill: Bill, fold: Fold, ringed: List<Phrase>, on.pleat: Line) {
  // The line whose tab is under the pointer.
  var aimed: Line? = none
  var held: Pinch? = none

  fn depth(line: Line) -> F64 {
    if fold.hides(line) { return 1.0 }
    if @held is some(held) and held.line == line { held.depth } else { 0.0 }
  }

  fn press(row: Int, column: Int, event: PointerEvent) {
    if event.button != 0 { return }
    @held = Pinch { pointer: event.id, row, column, from_x: event.client_x, from_y: event.client_y }
  }

  fn follow(event: PointerEvent) {
    if edit @held is some(held) and held.pointer == event.id and fold.shows(held.row, held.column) {
      held.move_to(event.client_x, event.client_y)
    }
  }

  fn release(event: PointerEvent) {
    if @held?.pointer != event.id { return }
    if @held.take()?.line_to_toggle(fold) is some(line) { on.pleat(line) }
  }

  columns = bill.sheet.width()

  <div
    class="paper on-{bill.kind.name}"
    class.held={@held?.line is not none}
    role="group"
    aria-label="The bill"
    style.--columns={columns}
  >
    <div class="strip head" aria-hidden="true">
      <div class="margin"></div>
      for column in 0..columns {
        <div class="panel" style.--across={depth(:column(column))}>
          <Letterhead bill={bill} column={column}/>
        </div>
      }
      <div class="edge"></div>
    </div>
    <div class="strip tabs">
      <div class="margin"></div>
      for column in 0..columns {
        <div class="panel" style.--across={depth(:column(column))}>
          <Tab line={:column(column)} fold={fold} aimed={edit @aimed} on.pleat={on.pleat(value)}/>
        </div>
      }
      <div class="edge"></div>
    </div>
    for row, printed in bill.sheet.rows key row {
      <div class="strip" style.--down={depth(:row(row))}>
        <div class="margin">
          <Tab line={:row(row)} fold={fold} aimed={edit @aimed} on.pleat={on.pleat(value)}/>
        </div>
        for column, words in printed key column {
          <div
            class="panel phrase"
            class.pleated={not fold.shows(row, column)}
            class.aimed={@aimed == Line.row(row) or @aimed == Line.column(column)}
            style.--across={depth(:column(column))}
            on.pointerdown={press(row, column, event)}
            on.pointermove={follow(event)}
            on.pointerup={release(event)}
            on.pointercancel={@held = none}
          >
            <span
              class.ringed={ringed.has(Phrase { row, column, words })}
              style.--widest-word={widest_word(words)}
            >
              {words}
            </span>
          </div>
        }
        <div class="edge"></div>
      </div>
    }
    <div class="strip foot">
      <div class="margin"></div>
      for column in 0..columns {
        <div class="panel" style.--across={depth(:column(column))}></div>
      }
      <div class="edge"></div>
    </div>
  </div>
}

// These are in ems, and are generous enough for a broad typeface.
table letter_width(letter: u8) -> F64 {
  'f' or 'i' or 'j' or 'l' or 'r' or 't' => 0.4
  'm' or 'w' or 'M' or 'W'               => 0.95
  else                                   => 0.6
}

fn widest_word(phrase: Str) -> F64 {
  var widest = 0.0
  for word in phrase.bytes.words() { widest = max(widest, word.sum(letter_width)) }
  widest
}

view Tab(line: Line, fold: Fold, edit aimed: Line?, on.pleat: Line) {
  <button
    class="plain tab"
    aria-label="Pleat {name(line)}"
    aria-pressed={fold.hides(line)}
    on.click={on.pleat(line)}
    on.pointerenter={@aimed = line}
    on.pointerleave={@aimed = none}
  >
    match line {
      :row(_) => <Icon
        name={if fold.hides(line) { icons.chevrons_up_down } else { icons.fold_vertical }}
      />
      :column(_) => <Icon
        name={if fold.hides(line) { icons.chevrons_left_right } else { icons.fold_horizontal }}
      />
    }
  </button>
}

fn name(line: Line) -> Text {
  match line {
    :row(row) => "row {row + 1}"
    :column(column) => "column {column + 1}"
  }
}

// Each column draws its own slice of the letterhead, so that a pleat takes a bite out of that too.
view Letterhead(bill: Bill, column: Int) {
  slice = letterhead_width / bill.sheet.width()

  <svg viewBox="{column * slice} 0 {slice} 84" preserveAspectRatio="none">
    if bill.kind == :threat { <rect class="banner" y="36" width="600" height="38"/> }
    <text class="firm" x="300" y="28">"GALL & WORMWOOD · DEBTS COLLECTED"</text>
    <text class="title" x="300" y="65">{bill.title.upper_ascii()}</text>
    <path d="M 0 77 H 600 M 0 80 H 600"/>
  </svg>
}
