// The places where things can go, and what adding, moving and removing do to a layout.
import ./layout { Column, Hole, Layout, Pan, PanNumber, Shelf, Spot, column_count, shelf_count }

pub type Place = roof(Column) | shelf(Spot)
pub type Item = hole(Column) | pan(PanNumber)

// The shelves are rows 0 and up.
pub const roof_row = -1

// The most places that are in one row or column.
const longest_line = max(column_count, shelf_count + 1)

pub fn place_at(row: Int, column: Int) -> Place? {
  inside = try Column.of(column)
  if row == roof_row { return :roof(inside) }
  :shelf(Spot { shelf: try Shelf.of(row), column: inside })
}

pub const all_places = List.filled_by((shelf_count + 1) * column_count, i => {
  place_at(roof_row + i / column_count, i % column_count) else panic("that's inside the attic")
})

pub fn Place.row_and_column(self) -> (Int, Column) {
  match self {
    :roof(column) => (roof_row, column)
    :shelf(spot) => (spot.shelf, spot.column)
  }
}

pub table Direction | rows: Int | columns: Int {
  left              | 0         | -1
  right             | 0         | 1
  up                | -1        | 0
  down              | 1         | 0
}

// Returns none if that's outside the attic.
pub fn Place.toward(self, direction: Direction, steps: Int) -> Place? {
  (row, column) = @row_and_column()
  place_at(row + steps * direction.rows, column + steps * direction.columns)
}

pub fn item_at(layout: Layout, place: Place) -> Item? {
  match place {
    :roof(column) => if layout.holes.has(column) { :hole(column) } else { none }
    :shelf(spot) => :pan(try layout.pan_at(spot))
  }
}

pub fn has_item(layout: Layout, item: Item) -> Bool {
  match item {
    :hole(column) => layout.holes.has(column)
    :pan(number) => layout.pans.has(number)
  }
}

// Pokes a hole or sets out a pan. Returns none if the place is taken.
pub fn add_item(edit layout: Layout, place: Place) -> Item? {
  claim layout.repeat == old layout.repeat
  claim every number, pan in old layout.pans { layout.pans.get(number) == pan }
  claim every column, hole in old layout.holes { layout.holes.get(column) == hole }

  if item_at(layout, place) is not none { return none }
  match place {
    :roof(column) => layout.holes[column] = Hole {}
    :shelf(spot) => layout.add_pan(Pan { spot })
  }

  item_at(layout, place)
}

pub fn can_move(layout: Layout, from: Place, to: Place) -> Bool {
  (from is :roof(_)) == (to is :roof(_))
    and item_at(layout, from) is not none
    and item_at(layout, to) is none
}

spec fn can_carry(layout: Layout, from: Place, direction: Direction, steps: Int) -> Bool {
  from.toward(direction, steps) is some(to) and can_move(layout, from, to)
}

// Where the keys carry the pan or hole that's at `from`.
pub fn nearest_free_place(layout: Layout, from: Place, direction: Direction) -> Place? {
  // It's the nearest place that way to which the thing can be moved, if there's any.
  claim (result is none)
    == every steps in 1..longest_line { not can_carry(layout, from, direction, steps) }
  claim result is none or any steps in 1..longest_line {
    result == from.toward(direction, steps)
      and every fewer in 1..steps { not can_carry(layout, from, direction, fewer) }
  }

  // Nothing is carried onto another thing, or between the roof and the shelves.
  claim if result is some(to) {
    item_at(layout, to) is none and (to is :roof(_)) == (from is :roof(_))
  }

  for steps in 1..longest_line {
    if from.toward(direction, steps) is some(to) and can_move(layout, from, to) { return to }
  }

  none
}

// Returns what was moved, as it's now known.
pub fn move_item(edit layout: Layout, from: Place, to: Place) -> Item? {
  claim layout.repeat == old layout.repeat

  // Every pan keeps its number, and so its water. Only the moved one changes, and just in its spot.
  claim every number, pan in old layout.pans {
    spot = if result == :pan(number) and to is :shelf(goal) { goal } else { pan.spot }
    layout.pans.get(number) == Pan { ..pan, spot }
  }

  // The other holes stay as they are, and a moved one keeps its rhythm.
  claim every column, hole in old layout.holes {
    (result is not none and from == :roof(column)) or layout.holes.get(column) == hole
  }

  claim if result is not none and (from, to) is (:roof(before), :roof(after)) {
    layout.holes.get(after) == (old layout.holes).get(before) and not layout.holes.has(before)
  }

  if not can_move(layout, from, to) { return none }
  match (try item_at(layout, from), to) {
    (:hole(before), :roof(after)) => layout.holes[after] = try layout.holes.swap_remove(before)
    (:pan(number), :shelf(spot)) => layout.put_pan(number, Pan { ..layout.pans[number], spot })
    else => {}
  }

  item_at(layout, to)
}

pub fn remove_item(edit layout: Layout, item: Item) {
  claim layout.repeat == old layout.repeat
  claim not has_item(layout, item)
  claim every number, pan in old layout.pans {
    item == :pan(number) or layout.pans.get(number) == pan
  }

  claim every column, hole in old layout.holes {
    item == :hole(column) or layout.holes.get(column) == hole
  }

  match item {
    :hole(column) => _ = layout.holes.swap_remove(column)
    :pan(number) => layout.remove_pan(number)
  }
}
