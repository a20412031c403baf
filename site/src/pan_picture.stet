// A pan, cut away to show its water. It's drawn around the middle of its base.
import ./geometry { column_x, level_y, pan_height, pan_radius }
import ./layout { Pan, PanNumber }
import ./studio

const wall = 3.5

// How far a pan's side leans out for each unit that it rises.
const flare = 0.18

pub view PanPicture(number: PanNumber, pan: Pan) {
  live water = studio.attic.water_in(number)
  live tipped_on = studio.tipped_on.get(number) else 0

  <g
    class="pan {pan.metal.name}"
    data-pan={number}
    transform="translate({column_x(pan.spot.column)} {level_y(pan.spot.shelf)})"
  >
    <g key={@tipped_on} class="pours-{pan.pour.name}" class.tipping={@tipped_on > 0}>
      <Vessel pan={pan} water={@water}/>
    </g>
    if studio.struck_on.get(number) is some(beat) {
      <g key={beat} transform="translate(0 {-pan_height(pan.size)})">
        <ellipse class="ring" rx={pan_radius(pan.size)} ry="6"/>
        <path class="spray" d="M-7 -5l-5 -7M0 -7v-9M7 -5l5 -7"/>
      </g>
    }
    <circle class="tag" cx="-17" cy="18" r="8.5"/>
    <text class="tag-number" x="-17" y="22">{number}</text>
    <text class="note" x="-4" y="23">{studio.tuning.note_of(pan, @water)}</text>
  </g>
}

view Vessel(pan: Pan, water: Int) {
  radius = pan_radius(pan.size)
  height = pan_height(pan.size)
  base = radius - flare * height
  depth = height - wall
  limit_depth = depth * F64(pan.limit()) / F64(pan.size)
  limit_reach = base - wall + flare * limit_depth

  <path class="handle" d={handles(pan)}/>
  <path class="body" d={bowl(base, 0.0, height)}/>
  <path class="hollow" d={bowl(base - wall, wall, depth)}/>
  <path
    class="water"
    d={bowl(base - wall, wall, depth * F64(min(water, pan.size)) / F64(pan.size))}
  />
  <path class="limit" d="M{-limit_reach} {-wall - limit_depth}H{limit_reach}"/>
  <path class="gleam" d="M{9.0 - base} -8L{10.0 - radius} {7.0 - height}"/>
  <path class="rim" d="M{-radius - 2.0} {-height}H{radius + 2.0}"/>
}

// An outline that starts `lift` above the shelf, with a radius of `base`, and rises by `height`.
fn bowl(base: F64, lift: F64, height: F64) -> Text {
  (low, high) = (base.to_fixed(1), (base + flare * height).to_fixed(1))
  top = (lift + height).to_fixed(1)
  "M-{low} -{lift} L{low} -{lift} L{high} -{top} L-{high} -{top} Z"
}

// A pan that pours to one side has a long handle on the other. One that turns over has two loops.
fn handles(pan: Pan) -> Text {
  x = pan_radius(pan.size)
  y = 6.0 - pan_height(pan.size)
  match pan.pour {
    :left => "M{x} {y}l19 -7"
    :right => "M{-x} {y}l-19 -7"
    :down => "M{x} {y}c9 -2 8 9 -1 8M{-x} {y}c-9 -2 -8 9 1 8"
  }
}
