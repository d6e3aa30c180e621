import test_tabs { BrowserTab, css, open_blank_tab, open_tab, wait }
import ./bill { Kind }
import ./bills
import ./helpers/saves { turn_to }

with test_tabs

fn pleats(tab: BrowserTab) -> List<Text> {
  names: List<Text> = [
    "row 1", "row 2", "row 3", "row 4", "row 5", "column 1", "column 2", "column 3",
  ]
  names.filter(line => tab.attribute("Pleat {line}", "aria-pressed") == "true")
}

// Presses on a phrase, and moves the pointer to each of these distances across and down from there,
// without letting go.
fn pull(tab: BrowserTab, words: Str, path: List<(F64, F64)>) {
  phrase = tab.bounding_box(css(".phrase", text: words))
  blotter = tab.bounding_box(css(".blotter"))
  (x, y) = (phrase.x - blotter.x + 20.0, phrase.y - blotter.y + 20.0)
  tab.point_at(css(".blotter"), x, y)
  tab.pointer_down()
  for (across, down) in path { tab.point_at(css(".blotter"), x + across, y + down) }
}

fn let_go(tab: BrowserTab) {
  tab.pointer_up()
  wait(1s)
}

test "dragging sideways pleats a column, and dragging up pleats a row" {
  tab = open_tab("/")
  pull(tab, "you kindly", [(70.0, 10.0)])
  expect pleats(tab) == []
  let_go(tab)
  expect pleats(tab) == ["column 2"]
  pull(tab, "pay", [(4.0, -40.0)])
  let_go(tab)
  expect pleats(tab) == ["row 4", "column 2"]
}

test "a short drag springs back, and a click on a phrase does nothing" {
  tab = open_tab("/")
  pull(tab, "you kindly", [(20.0, 0.0)])
  let_go(tab)
  tab.click(css(".phrase", text: "pay"))
  expect pleats(tab) == []
}

test "a drag pleats if it's let go 28 pixels away, and keeps to the line that it began on" {
  drags: List<(List<(F64, F64)>, List<Text>)> = [
    ([(27.0, 0.0)], []),
    ([(28.0, 0.0)], ["column 2"]),
    ([(70.0, 0.0), (10.0, 0.0)], []),
    ([(10.0, 0.0), (40.0, 90.0)], ["column 2"]),
  ]
  (path, pleated) = drags[each(0..drags.size)]
  tab = open_tab("/")
  pull(tab, "you kindly", path)
  let_go(tab)
  expect pleats(tab) == pleated
}

test "pressing on a pleat lets it out" {
  tab = open_tab("/")
  tab.click("Pleat column 1")
  tab.click("Pleat row 5")
  wait(1s)
  tab.click(css(".strip:nth-child(3) .pleated"))
  expect pleats(tab) == ["row 5"]
}

test "a touch that's interrupted leaves the paper flat" {
  tab = open_blank_tab()
  tab.add_touch_screen()
  tab.visit("/")
  phrase = css(".phrase", text: "you kindly")
  flat = tab.attribute(phrase, "style")
  tab.finger_down(phrase, 10.0, 20.0)
  tab.finger_move(phrase, 50.0, 20.0)
  expect tab.attribute(phrase, "style") != flat
  tab.cancel_touch()
  expect pleats(tab) == [] and tab.attribute(phrase, "style") == flat
}

test "a scroll that begins on a pleat leaves it folded" {
  tab = open_blank_tab()
  tab.add_touch_screen()
  tab.visit("/")
  tab.tap("Pleat column 1")
  wait(1s)
  tab.finger_down(css(".strip:nth-child(3) .pleated"), 8.0, 20.0)
  tab.cancel_touch()
  expect pleats(tab) == ["column 1"]
}

test "no phrase is cut off, on a small phone, a tablet or a narrow desk" {
  set_time_limit(3m)
  tab = open_tab("/")
  tab.set_reduced_motion(true)
  for bill in bills.all {
    turn_to(tab, bill)
    for width in [340, 820, 1070] {
      tab.resize(width, 800)
      panels = tab.bounding_boxes(css(".phrase"))
      for i, words in tab.bounding_boxes(css(".phrase span")) {
        expect words.height <= panels[i].height
      }

      expect panels.size >= 15 and not tab.overflows_horizontally(css("html"))
    }
  }
}

test "each kind of bill has its own paper, and is named on the desk" {
  tab = open_tab("/")
  var names = List<Text>()
  for bill in [bills.chosen(3, :ordinary)] + Kind.all[1..].map(kind => bills.chosen(4, kind)) {
    turn_to(tab, bill)
    expect tab.count(css(".paper.on-{bill.kind.name}")) == 1
    names.push(tab.texts(css("#heading .kind")).join("").lower_ascii())
  }

  expect names == ["", "a threat", "a courtesy", "a private note"]
}
