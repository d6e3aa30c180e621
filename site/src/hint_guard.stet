// Keeps a second tap on Hint from mailing the letter or changing the fold.
//
// A Hint rings a phrase, so if some of the bill's rows are out of view, it scrolls to them. That
// can slide "Mail it" or an arrow under a finger that's about to tap again. So an unseen cover is
// laid where the tap was, and takes the taps there until there has been none for two seconds. A
// Hint that has more to give lies above the cover, as hint_guard.css arranges, so it still works.
//
// The view that lists the Hints keeps a Guard, and draws a Cover while a spot is covered. Each Hint
// has the class above-cover, and calls show_bill when it's pressed.
import page

const pause = 2s

// A place in the window, which stays where it is however the page moves under it.
pub data Spot { x: F64, y: F64 }

// Each tap on the cover or on a Hint is counted, and begins the pause again.
pub data Guard { covered: Spot? = none, taps: Int = 0 }

pub fn Guard.show_bill(edit self, tap: Spot) {
  @taps += 1
  if not has_rows_in_view() {
    Window.scroll_into_view("bill")  // The desk gives its blotter this id.
    @covered = tap
  }
}

pub view Cover(spot: Spot, edit guard: Guard) {
  task lift {
    restart on @guard.taps

    await sleep(pause)
    @guard.covered = none
  }

  <div
    class="cover"
    style.left="{spot.x}px"
    style.top="{spot.y}px"
    on.pointerdown={@guard.taps += 1}
  ></div>
}

// The rows, pleated or not, are what paper.stet draws between the columns' tabs and the foot.
fn has_rows_in_view() -> Bool {
  tabs = page.rect(".paper .tabs") else return false
  foot = page.rect(".paper .foot") else return false
  (_, height) = Window.size()
  tabs.y + tabs.height >= 0.0 and foot.y <= F64(height)
}
