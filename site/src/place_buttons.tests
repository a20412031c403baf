import random
import test_tabs { BrowserTab, css, open_blank_tab, open_tab }
import ./layout { Layout }
import ./page_helpers { FakeSpeaker, play_beats, store_code, stored_code, tally }
import ./piece { Piece }
import ./piece_code { encode }
import ./places { add_item, move_item }
import ./speaker { Speaker }

with test_tabs, Speaker = FakeSpeaker {}

const first_pan = "Pan 1 on shelf 1, column 2"

test "a double click on an empty place adds just one thing" {
  tab = open_tab("/")
  tab.double_click("Poke a hole over column 1")
  tab.double_click("Put a pan on shelf 2, column 1")
  expect tab.count(css(".hole")) == 5 and tab.count(css(".pan")) == 9
  expect tab.attribute("Pan 9 on shelf 2, column 1", "aria-current") == "true"
  expect tab.attribute(css("[data-pan='9']"), "transform") == "translate(100 310)"
}

test "a dragged pan or hole moves, and leaves nothing behind" {
  tab = open_tab("/")
  tab.drag(first_pan, "Put a pan on shelf 2, column 9")
  tab.drag("Hole over column 2", "Poke a hole over column 5")
  expect tab.is_visible("Pan 1 on shelf 2, column 9") and tab.is_visible("Hole over column 5")
  expect tab.count(css(".hole")) == 4 and tab.count(css(".pan")) == 8
}

test "a pan can't be dropped on another, or on the roof" {
  tab = open_tab("/")
  tab.drag(first_pan, "Pan 2 on shelf 1, column 4")
  tab.drag(first_pan, "Poke a hole over column 1")
  expect tab.is_visible(first_pan)
  expect tab.count(css(".hole")) == 4 and tab.count(css(".pan")) == 8
}

test "Escape gives up a drag" {
  tab = open_tab("/")
  tab.point_at(first_pan, 20, 20)
  tab.pointer_down()
  tab.point_at("Put a pan on shelf 2, column 1", 20, 20)
  expect tab.count(css(".target")) == 1
  tab.press("escape")
  tab.pointer_up()
  expect tab.is_visible(first_pan) and tab.count(css(".target")) == 0
}

test "the keys walk about, carry a pan and take it away" {
  tab = open_tab("/")
  tab.focus("Hole over column 2")
  for key in ["up", "down", "shift+right", "shift+right"] { tab.press(key) }
  expect tab.is_focused("Pan 1 on shelf 1, column 5")
  tab.press("delete")
  expect tab.is_focused("Put a pan on shelf 1, column 5")
}

test "the water of a pan that's taken away is counted all the way to the floor" {
  tab = open_tab("/")
  play_beats(tab, 2)
  expect tally(tab) == ["3", "2", "1", "0"]
  tab.press_in(first_pan, "delete")
  expect tally(tab) == ["3", "3", "0", "0"]
  play_beats(tab, 4)
  expect tally(tab) == ["8", "2", "5", "1"]
}

test "each arrow carries a pan its own way, and selects it" {
  tab = open_tab("/")
  tab.focus(first_pan)
  for (key, shelf, column) in [("left", 1, 1), ("down", 2, 1), ("right", 2, 2), ("up", 1, 2)] {
    tab.press("shift+{key}")
    expect tab.attribute("Pan 1 on shelf {shelf}, column {column}", "aria-current") == "true"
  }
}

test "a finger drags a pan, whatever a second finger does, unless it's interrupted" {
  is_interrupted = each(false, true)
  tab = open_tab("/")
  tab.finger_down(first_pan, 20, 20)
  tab.finger_move("Put a pan on shelf 2, column 1", 20, 20)
  tab.finger_down("Put a pan on shelf 4, column 9", 20, 20, finger: 2)
  tab.finger_up(finger: 2)
  expect tab.count(css(".target")) == 1
  if is_interrupted { tab.cancel_touch() } else { tab.finger_up() }
  expect tab.is_visible(if is_interrupted { first_pan } else { "Pan 1 on shelf 2, column 1" })
  expect tab.count(css(".target")) == 0 and tab.count(css(".pan")) == 8
}

test "the keys carry a hole past its neighbors, as one step of Undo" {
  tab = open_tab("/")
  tab.click("Poke a hole over column 3")
  tab.type("Drips every", "7")
  tab.press_in("Hole over column 2", "shift+right")
  expect tab.is_visible("Poke a hole over column 2") and tab.is_focused("Hole over column 5")
  for (column, gap) in [(3, "7"), (4, "3"), (5, "4")] {
    tab.click("Hole over column {column}")
    expect tab.value("Drips every") == gap
  }

  tab.click("Undo")
  expect tab.is_visible("Hole over column 2") and tab.is_visible("Poke a hole over column 5")

  // The pan has nowhere to go, so the next Undo takes away the one that was added last.
  for shelf in [2, 3] { tab.click("Put a pan on shelf {shelf}, column 4") }
  before = stored_code(tab)
  tab.press_in("Pan 7 on shelf 4, column 4", "shift+up")
  expect tab.is_focused("Pan 7 on shelf 4, column 4") and stored_code(tab) == before
  tab.click("Undo")
  expect tab.is_visible("Put a pan on shelf 3, column 4")
}

// Of the places to which it could be dragged, the nearest one that lies straight that way.
fn nearest_drop(layout: Layout, from: Place, down: Int, right: Int) -> Place? {
  (row, column) = from.row_and_column()
  var drops = List<(Int, Place)>()
  for to in all_places.filter(it => can_move(layout, from, it)) {
    (to_row, to_column) = to.row_and_column()
    distance = (to_row - row).abs() + (to_column - column).abs()
    if to_row == row + distance * down and to_column == column + distance * right {
      drops.push((distance, to))
    }
  }

  (try drops.min_by(it => it.0)).1
}

test "in any crowd, the keys carry a thing to the nearest place that a drag could" {
  set_time_limit(120s)
  var dice = random.new(each(0..8)), layout = Layout()
  for place in all_places {
    if dice.below(3) > 0 { _ = add_item(edit layout, place) }
  }

  tab = open_tab("/")
  store_code(tab, encode(Piece { layout }))
  for i in 0..32 {
    from = all_places[dice.below(all_places.size)]
    (key, down, right) = [("left", 0, -1), ("right", 0, 1), ("up", -1, 0), ("down", 1, 0)][i % 4]
    to = nearest_drop(layout, from, down, right) else from
    _ = move_item(edit layout, from, to)
    tab.press_in(css("#{id_of(from)}"), "shift+{key}")
    expect tab.is_focused(css("#{id_of(to)}"))
    expect stored_code(tab) == encode(Piece { layout })
  }
}

fn open_at_width(width: Int, by_finger: Bool, address: Str = "/") -> BrowserTab {
  tab = open_blank_tab()
  if by_finger { tab.add_touch_screen() }
  tab.resize(width, 900)
  tab.visit(address)
  tab
}

// Presses on the first of these points of the window, goes through the rest, and lets go.
fn press_along(tab: BrowserTab, points: [(F64, F64)], by_finger: Bool) {
  attic = css(".places")
  box = tab.bounding_box(attic)
  for i, (x, y) in points {
    (across, down) = (x - box.x, y - box.y)
    if by_finger {
      if i == 0 {
        tab.finger_down(attic, across, down)
      } else {
        tab.finger_move(attic, across, down)
      }
    } else {
      tab.point_at(attic, across, down)
      if i == 0 { tab.pointer_down() }
    }
  }

  if by_finger { tab.finger_up() } else { tab.pointer_up() }
}

fn expect_just_selected(tab: BrowserTab, title: Str) {
  expect tab.texts(css(".inspector h2")) == [title] and tab.is_disabled("Undo")
}

test "on a narrow screen, a tap on the foot of a pan's number selects that pan" {
  (tab, inset) = (open_at_width(each(320, 390, 630, 640), true), each(1.0, 0.05))
  tag = tab.bounding_box(css("[data-pan='2'] .tag"))
  press_along(tab, [(tag.x + tag.width / 2.0, tag.y + tag.height - inset)], true)
  expect tab.count(css(".pan")) == 8
  expect_just_selected(tab, "Pan 2")
}

test "a press that slips over the edge of a pan's place selects it, and a drag moves it" {
  by_finger = each(true, false)
  tab = open_at_width(each(320, 390, 630), by_finger)
  box = tab.bounding_box("Pan 2 on shelf 1, column 4")
  (x, edge) = (box.x + box.width / 2.0, box.y + box.height)
  press_along(tab, [(x, edge - 1.0), (x, edge + 2.0)], by_finger)
  expect_just_selected(tab, "Pan 2")
  expect Speaker.play_now.calls.size == 1

  press_along(tab, [(x, edge - 1.0), (x, edge + box.height / 2.0)], by_finger)
  expect tab.is_visible("Pan 2 on shelf 2, column 4") and tab.count(css(".pan")) == 8
}

test "at any width, all of each pan's number is inside that pan's place" {
  var layout = Layout()
  for place in all_places.filter(it => it is :shelf(_)) { _ = add_item(edit layout, place) }
  tab = open_at_width(320, each(true, false), address: "/?attic={encode(Piece { layout })}")
  for width in [320, 341, 390, 500, 639, 640, 768, 927, 928, 1280, 2560] {
    tab.resize(width, 900)
    places = tab.bounding_boxes(css(".places .taken"))
    for part in [".pan .tag", ".pan .tag-number"] {
      numbers = tab.bounding_boxes(css(part))
      expect numbers.size == 36

      // A tap within a pixel of the next place can go to that one, so a whole pixel is kept clear.
      for i, number in numbers {
        place = places[i]
        expect place.x + 1.0 <= number.x and number.x + number.width + 1.0 <= place.x + place.width
        expect place.y + 1.0 <= number.y
        expect number.y + number.height + 1.0 <= place.y + place.height
      }
    }
  }
}

// None of these has a neighbor, so a slip in any direction could move it.
const apart = "60-major-h4.4.0-p1.1.1.tin.9.50.down-p2.2.6.tin.9.50.down"

const apart_items: List<(Text, Text)> = [
  ("Hole over column 5", "Hole 5"),
  ("Pan 1 on shelf 2, column 2", "Pan 1"),
  ("Pan 2 on shelf 3, column 7", "Pan 2"),
]

// A whole pixel that's one or two inside the middle of an edge, and the way out from there.
fn just_inside(tab: BrowserTab, label: Str, edge: Direction) -> ((F64, F64), (F64, F64)) {
  box = tab.bounding_box(label)
  (right, down) = (F64(edge.columns), F64(edge.rows))
  x = box.x + box.width / 2.0 + right * (box.width / 2.0 - 1.5)
  y = box.y + box.height / 2.0 + down * (box.height / 2.0 - 1.5)
  ((x.round(), y.round()), (right, down))
}

test "a press that stays within 8 pixels selects its pan or hole, and changes nothing" {
  set_time_limit(120s)
  (by_finger, width) = (each(true, false), each(320, 1280))
  tab = open_at_width(width, by_finger)
  store_code(tab, apart)
  var dice = random.new(width)
  for edge in Direction.all {
    for (label, title) in apart_items {
      ((x, y), (right, down)) = just_inside(tab, label, edge)
      var points: List<(F64, F64)> = [(x, y), (x + 8.0 * right, y + 8.0 * down)]
      for _ in 0..dice.below(3) {
        points.push((x + F64(dice.below(11) - 5), y + F64(dice.below(11) - 5)))
      }

      press_along(tab, points, by_finger)
      expect_just_selected(tab, title)
    }
  }
}

test "a press that has gone further is a drag, even if it then comes most of the way back" {
  (by_finger, comes_back) = (each(true, false), each(true, false))
  tab = open_at_width(390, by_finger)
  store_code(tab, apart)
  ((x, y), _) = just_inside(tab, "Pan 1 on shelf 2, column 2", :right)
  last = if comes_back { x + 4.0 } else { x + 9.0 }
  press_along(tab, [(x, y), (x + 9.0, y), (last, y)], by_finger)
  expect tab.is_visible("Pan 1 on shelf 2, column 3") and tab.count(css(".pan")) == 2
}

fn middle_of(tab: BrowserTab, label: Str) -> (F64, F64) {
  box = tab.bounding_box(label)
  (box.x + box.width / 2.0, box.y + box.height / 2.0)
}

test "a drag that moves nothing selects its pan only if it never left the pan's place" {
  tab = open_at_width(1280, false)
  home = middle_of(tab, "Pan 2 on shelf 1, column 4")
  below = middle_of(tab, "Put a pan on shelf 2, column 4")
  ways: List<List<(F64, F64)>> = [[home, below, home], [home, middle_of(tab, first_pan)]]
  for points in ways {
    press_along(tab, points, false)
    expect tab.is_visible("It's a wet evening") and tab.is_disabled("Undo")
  }

  press_along(tab, [home, (home.0 + 20.0, home.1)], false)
  expect_just_selected(tab, "Pan 2")

  // The click after that press was ignored, but one from the keys isn't.
  for key in ["down", "enter"] { tab.press(key) }
  expect tab.is_visible("Pan 9 on shelf 2, column 4")
}
