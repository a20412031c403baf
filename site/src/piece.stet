// A piece is all that the listener chooses, without the water. A few come ready to play.
import ./layout {
  Column, Delay, Gap, Hole, Layout, Metal, Pan, PanSize, Pour, Shelf, Spot, TippingPoint,
}
import ./pitch { Tuning }

pub const slowest_tempo = 60
pub const fastest_tempo = 300

// In beats a minute.
pub type Tempo = Int where slowest_tempo <= it <= fastest_tempo

pub data Piece { layout: Layout, tempo: Tempo = 168, tuning: Tuning = :major }

pub table Preset | label: Str {
  shower         | "Evening shower"
  staircase      | "The staircase"
  midnight       | "Past midnight"
  downpour       | "Downpour"
  bare           | "A bare attic"
}

pub fn Preset.piece(self) -> Piece {
  match self {
    :shower => Piece { layout: shower() }
    :staircase => Piece { layout: staircase(), tempo: 200, tuning: :minor }
    :midnight => Piece { layout: midnight(), tempo: 96, tuning: :lydian }
    :downpour => Piece { layout: downpour(), tempo: 264, tuning: :hirajoshi }
    :bare => Piece { layout: Layout() }
  }
}

// Two pairs of small pans take turns at changing the chord.
fn shower() -> Layout {
  arranged(
    [hole(1, 4, 0), hole(3, 3, 1), hole(5, 2, 1), hole(7, 8, 2)],
    [
      pan(0, 1, :copper, 24, 50, :right),
      pan(0, 3, :brass, 8, 75, :left),
      pan(1, 5, :tin, 20, 80, :right),
      pan(0, 7, :brass, 32, 20, :left),
      pan(2, 2, :iron, 30, 80, :right),
      pan(2, 6, :copper, 44, 75, :left),
      pan(3, 3, :copper, 64, 75, :down),
      pan(3, 5, :iron, 56, 90, :down),
    ],
  )
}

// Each step holds twice the one above it, so the pans count in binary.
fn staircase() -> Layout {
  arranged(
    [hole(2, 2, 0), hole(7, 3, 1)],
    [
      pan(0, 2, :tin, 6, 100, :right),
      pan(1, 3, :brass, 12, 100, :right),
      pan(2, 4, :copper, 24, 100, :right),
      pan(3, 5, :iron, 48, 100, :right),
      pan(1, 7, :copper, 16, 100, :right),
    ],
  )
}

// The gaps are primes, so the drips seldom fall together.
fn midnight() -> Layout {
  arranged(
    [hole(2, 5, 0), hole(4, 3, 1), hole(6, 7, 3)],
    [
      pan(1, 2, :copper, 34, 15, :right),
      pan(0, 4, :brass, 5, 80, :down),
      pan(1, 6, :iron, 18, 25, :left),
      pan(2, 4, :iron, 16, 100, :down),
      pan(3, 3, :iron, 40, 60, :left),
      pan(3, 5, :brass, 52, 50, :right),
    ],
  )
}

fn downpour() -> Layout {
  arranged(
    [hole(0, 8, 0), hole(2, 2, 0), hole(3, 4, 1), hole(5, 3, 0), hole(6, 4, 3), hole(8, 16, 4)],
    [
      pan(2, 0, :iron, 46, 25, :right),
      pan(0, 2, :brass, 16, 100, :down),
      pan(0, 3, :tin, 12, 100, :right),
      pan(1, 5, :copper, 20, 80, :left),
      pan(0, 6, :tin, 26, 55, :right),
      pan(2, 8, :iron, 58, 10, :left),
      pan(2, 2, :copper, 48, 100, :left),
      pan(2, 4, :brass, 54, 90, :down),
      pan(3, 1, :iron, 64, 100, :down),
      pan(3, 4, :iron, 60, 100, :down),
      pan(3, 7, :copper, 50, 80, :down),
    ],
  )
}

fn hole(column: Column, gap: Gap, delay: Delay) -> (Column, Hole) { (column, Hole { gap, delay }) }

fn pan(
  shelf: Shelf,
  column: Column,
  metal: Metal,
  size: PanSize,
  tipping_point: TippingPoint,
  pour: Pour,
) -> Pan {
  Pan { spot: Spot { shelf, column }, metal, size, tipping_point, pour }
}

fn arranged(holes: [(Column, Hole)], pans: [Pan]) -> Layout {
  var layout = Layout()
  for (column, it) in holes { layout.holes[column] = it }
  for it in pans { layout.add_pan(it) }
  layout
}
