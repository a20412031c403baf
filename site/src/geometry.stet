// Where things are in the picture of the attic, in the units of art/attic.svg.
import ./attic { Level, floor_level }
import ./layout { Column, PanSize }

pub const scene_width = 1000.0
pub const scene_height = 570.0
pub const column_width = 100.0
pub const shelf_spacing = 80.0
pub const floor_y = 548.0

const top_shelf_y = 230.0
const ridge_y = 70.0
const roof_slope = 0.16

pub fn column_x(column: Column) -> F64 { column_width * F64(column + 1) }

// The underside of the roof.
pub fn roof_y(column: Column) -> F64 {
  ridge_y + roof_slope * (column_x(column) - scene_width / 2.0).abs()
}

pub fn level_y(level: Level) -> F64 {
  if level == floor_level { floor_y } else { top_shelf_y + shelf_spacing * F64(level) }
}

pub fn pan_radius(size: PanSize) -> F64 { (15.0 + 3.4 * F64(size).sqrt()).round() }
pub fn pan_height(size: PanSize) -> F64 { (16.0 + 4.0 * F64(size).sqrt()).round() }
