// A paper swan, which can be drawn at any stage of being folded from a flat sheet.

type Point = (F64, F64)
type Shade = lit | plain | shadow | wing | far_wing

// A triangle of paper, with its corners on the flat sheet and on the finished swan.
data Facet { shade: Shade, flat: [Point; 3], folded: [Point; 3] }

// The swan faces right, and these run from its far side to its near side.
const facets: List<Facet> = [
  facet(:far_wing, [(10, 20), (35, 20), (35, 55)], [(44, 12), (76, 70), (42, 70)]),
  facet(:shadow, [(10, 55), (35, 55), (10, 90)], [(2, 44), (52, 66), (30, 94)]),
  facet(:plain, [(35, 55), (35, 90), (10, 90)], [(52, 66), (84, 94), (30, 94)]),
  facet(:plain, [(35, 55), (85, 90), (35, 90)], [(52, 66), (84, 94), (30, 94)]),
  facet(:shadow, [(35, 55), (85, 55), (85, 90)], [(52, 66), (92, 66), (84, 94)]),
  facet(:plain, [(85, 55), (110, 90), (85, 90)], [(90, 64), (108, 72), (84, 94)]),
  facet(:lit, [(85, 55), (110, 90), (110, 20)], [(90, 64), (108, 72), (88, 16)]),
  facet(:plain, [(85, 55), (110, 20), (85, 20)], [(108, 72), (88, 16), (96, 7)]),
  facet(:lit, [(85, 55), (85, 20), (60, 20)], [(118, 30), (96, 7), (93, 19)]),
  facet(:wing, [(60, 20), (85, 55), (35, 55)], [(20, 16), (80, 66), (54, 84)]),
  facet(:lit, [(35, 20), (60, 20), (35, 55)], [(20, 16), (58, 34), (80, 66)]),
  facet(:far_wing, [(10, 20), (35, 55), (10, 55)], [(20, 16), (54, 84), (30, 62)]),
]

fn facet(shade: Shade, flat: [Point; 3], folded: [Point; 3]) -> Facet {
  Facet { shade, flat, folded }
}

fn Facet.points(self, progress: F64) -> Text {
  corners = List.filled_by(3, i => {
    ((from_x, from_y), (to_x, to_y)) = (@flat[i], @folded[i])
    "{from_x + (to_x - from_x) * progress},{from_y + (to_y - from_y) * progress}"
  })

  corners.join(" ")
}

pub view Swan(progress: F64 = 1.0) {
  <svg class="swan" viewBox="0 0 120 95" aria-hidden="true">
    for i, piece in facets key i {
      <polygon class="facet-{piece.shade.name}" points={piece.points(progress)}/>
    }
  </svg>
}

const folding_milliseconds = 1400.0

// A sheet that folds itself into a swan as it appears.
pub view FoldingSwan() {
  var progress = if Window.matches_media("(prefers-reduced-motion: reduce)") { 1.0 } else { 0.0 }

  task fold {
    start = await Window.next_frame()
    while @progress < 1.0 {
      now = await Window.next_frame()
      time = min((now - start) / folding_milliseconds, 1.0)
      @progress = time * time * (3.0 - 2.0 * time)
    }
  }

  <Swan progress={@progress}/>
}
