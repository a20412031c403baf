// The water outside the pans: at the holes, in the air and on the floor.
import ./attic { Fall, floor_level }
import ./geometry { column_x, floor_y, level_y, roof_y, scene_width }
import ./layout { Column, Hole, Layout }

// A larger splash than this is still drawn with this many drops.
const most_drawn = 48

// Water is drawn as reaching a shelf when it's this far above it, which is near a pan's rim.
const rim_height = 34.0

pub view HolePicture(column: Column, hole: Hole) {
  <g class="hole" transform="translate({column_x(column)} {roof_y(column)})">
    <path class="crack" d="M-10 -28l4 9l-3 6l6 14h6l5 -12l-2 -8l4 -9z"/>
    <ellipse class="bead" cy="2" rx="4.5" ry="3.5"/>
    <text y="-38">"every {hole.gap}"</text>
  </g>
}

// A fall is drawn where it will be on the next beat, and its style sheet slides it there.
pub view FallPicture(fall: Fall) {
  (x, y) = (column_x(fall.column), arrival_y(level_y(fall.level)))
  (from_x, from_y) = starting_point(fall)

  <g
    class="fall"
    class.leaving={is_leaving(fall)}
    transform="translate({x} {y})"
    style.--from-x="{from_x - x}px"
    style.--from-y="{from_y - y}px"
  >
    <g class="across">
      <g class="down">
        for i in 0..min(fall.drops, most_drawn) {
          <path
            class="drop"
            d="M0 -13C2 -8 4.5 -6 4.5 -3a4.5 4.5 0 0 1 -9 0C-4.5 -6 -2 -8 0 -13"
            transform={scattered(i)}
          />
        }
      </g>
    </g>
  </g>
}

// A dotted line along the way that this water would take.
pub view Route(fall: Fall, layout: Layout) {
  (from_x, from_y) = starting_point(fall)
  (x, y) = (column_x(fall.column), arrival_y(level_y(fall.level)))
  catcher = layout.first_pan_in(fall.column, fall.level)
  end = if catcher is some(number) { layout.pans[number].spot.shelf } else { floor_level }

  <path class="route" d="M{from_x} {from_y}Q{x} {from_y} {x} {y}V{arrival_y(level_y(end))}"/>
}

fn arrival_y(surface_y: F64) -> F64 {
  if surface_y == floor_y { floor_y } else { surface_y - rim_height }
}

// Whether this is the water's first beat in the air.
fn is_leaving(fall: Fall) -> Bool {
  match fall.source {
    :roof => fall.level == 0
    :pan(spot) => fall.level == spot.shelf + 1
  }
}

fn starting_point(fall: Fall) -> (F64, F64) {
  if fall.level == 0 { return (column_x(fall.column), roof_y(fall.column) + 8.0) }
  column = if fall.source is :pan(spot) and is_leaving(fall) { spot.column } else { fall.column }
  (column_x(column), arrival_y(level_y(fall.level - 1)))
}

// The drops of a splash trail behind the first one, spread by the golden angle.
fn scattered(index: Int) -> Text {
  reach = F64(index).sqrt()
  x = 4.0 * reach * (F64(index) * 2.4).sin()
  "translate({x.to_fixed(1)} {(-8.0 * reach).to_fixed(1)}) scale({(1.0 - reach / 14.0).to_fixed(2)})"
}

// The puddle spreads quickly at first, and never quite reaches the walls.
pub view Puddle(drops: Int) {
  spread = (F64(drops) / (F64(drops) + 400.0)).sqrt()

  <ellipse
    class="puddle"
    cx={scene_width / 2.0}
    cy={floor_y + 5.0}
    rx={(470.0 * spread).round()}
    ry={(4.0 + 11.0 * spread).round()}
  />
}
