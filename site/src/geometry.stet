// Where things are in the picture of the attic, in the units of art/attic.svg.
import ./attic { Level, floor_level }
import ./layout { Column, PanSize }
import ./places { Place, place_at, roof_row }

pub const scene_width = 1000.0
pub const scene_height = 570.0
pub const column_width = 100.0
pub const shelf_spacing = 80.0
pub const floor_y = 548.0

const top_shelf_y = 230.0
const first_band_y = top_shelf_y - 51.0
const ridge_y = 70.0
const roof_slope = 0.16

pub fn column_x(column: Column) -> F64 { column_width * F64(column + 1) }

// The underside of the roof.
pub fn roof_y(column: Column) -> F64 {
  ridge_y + roof_slope * (column_x(column) - scene_width / 2.0).abs()
}

pub fn level_y(level: Level) -> F64 {
  if level == floor_level { floor_y } else { top_shelf_y + shelf_spacing * F64(level) }
}

pub fn pan_radius(size: PanSize) -> F64 { (15.0 + 3.4 * F64(size).sqrt()).round() }
pub fn pan_height(size: PanSize) -> F64 { (16.0 + 4.0 * F64(size).sqrt()).round() }

// The top and the height of the area that belongs to a place.
pub fn place_band(place: Place) -> (F64, F64) {
  match place {
    :roof(column) => (roof_y(column) - 60.0, 90.0)
    :shelf(spot) => (first_band_y + shelf_spacing * F64(spot.shelf), shelf_spacing)
  }
}

// Anywhere above the shelves counts as the roof.
pub fn place_under(x: F64, y: F64) -> Place? {
  column = try (x / column_width - 1.0).round().to_int()
  row = try ((y - first_band_y) / shelf_spacing).floor().to_int()
  place_at(max(row, roof_row), column)
}
