// What the listener arranges: the holes in the roof, the pans on the shelves, and the repeat.

pub const column_count = 9
pub const shelf_count = 4
pub const smallest_size = 4
pub const largest_size = 64
pub const longest_gap = 16
pub const latest_cue = 512
pub const earliest_repeat = 8
pub const latest_repeat = 512

pub type Column = Int where 0 <= it < column_count

// Shelves are counted from the top.
pub type Shelf = Int where 0 <= it < shelf_count
pub data Spot { shelf: Shelf, column: Column }

pub type Gap = Int where 1 <= it <= longest_gap
pub type Delay = Int where 0 <= it < longest_gap

// A hole drips every `gap` beats. Its first drip comes `delay` beats after beat 1.
pub data Hole { gap: Gap = 4, delay: Delay = 0 } where delay < gap

pub fn Hole.drips_on(self, beat: Int) -> Bool { beat >= 1 and (beat - 1) % @gap == @delay }

// A hole drips just once in its first `gap` beats, and then repeats itself.
pub proof fn drips_are_steady(hole: Hole, beat: Int) {
  claim hole.drips_on(beat)
    == if beat <= hole.gap { beat == hole.delay + 1 } else { hole.drips_on(beat - hole.gap) }
}

pub fn Hole.with_gap(self, gap: Gap) -> Hole { Hole { gap, delay: min(@delay, gap - 1) } }

pub table Metal | label: Str {
  tin           | "Tin"
  brass         | "Brass"
  copper        | "Copper"
  iron          | "Iron"
}

pub table Pour | label: Str | shift: Int {
  left         | "Left"     | -1
  down         | "Down"     | 0
  right        | "Right"    | 1
}

// A pan's size is the number of drops that fill it to the brim.
pub type PanSize = Int where smallest_size <= it <= largest_size

// How full a pan is when it tips, in percent.
pub type TippingPoint = Int where 10 <= it <= 100

// A pan keeps its number when it's moved, which is how its water follows it.
pub type PanNumber = Int where 1 <= it <= column_count * shelf_count

// A beat on which the listener wants a pan to tip.
pub type Cue = Int where 1 <= it <= latest_cue

pub data Pan {
  spot: Spot,
  metal: Metal = :copper,
  size: PanSize = 16,
  tipping_point: TippingPoint = 75,
  pour: Pour = :down,
  cue: Cue? = none,
}

// The fewest drops that tip the pan.
pub fn Pan.limit(self) -> Int {
  claim (result - 1) * 100 < @size * @tipping_point <= result * 100
  claim 1 <= result <= @size

  (@size * @tipping_point + 99) / 100
}

// The column that the pan spills into. Water that's thrown at a wall runs straight down.
pub fn Pan.spill_column(self) -> Column { (@spot.column + @pour.shift).clamp(0, column_count - 1) }

// The last beat that's played before the attic goes back to a dry beat 1.
pub type Repeat = Int where earliest_repeat <= it <= latest_repeat

pub type Layout {
  pub holes: Map<Column, Hole>,
  pub readonly pans: Map<PanNumber, Pan>,
  pub repeat: Repeat? = none,
}
  // No two pans stand on the same spot.
  claim every i, a in @pans {
    every j, b in @pans { i == j or a.spot != b.spot }
  }

pub fn Layout.new() -> Layout { Layout { holes: Map(), pans: Map() } }

// A beat that's after the repeat never comes.
pub fn Layout.reaches(self, beat: Int) -> Bool {
  claim result == not (@repeat is some(last) and beat > last)

  beat <= (@repeat else beat)
}

pub fn Layout.without_repeat(self) -> Layout {
  claim result.repeat is none and identical((result.holes, result.pans), (@holes, @pans))

  Layout { ..self, repeat: none }
}

pub fn Layout.pan_at(self, spot: Spot) -> PanNumber? {
  claim if result is some(number) { @pans.get(number)?.spot == spot }
  claim if result is none {
    every _, pan in @pans { pan.spot != spot }
  }

  for number, pan in @pans {
    if pan.spot == spot { return number }
  }

  none
}

// The pan that water meets first, as it falls down a column from just above this shelf.
pub fn Layout.first_pan_in(self, column: Column, from_shelf: Int) -> PanNumber? {
  claim if result is some(number) {
    @pans.get(number) is some(pan) and pan.spot.column == column and pan.spot.shelf >= from_shelf
  }

  claim every _, pan in @pans {
    if pan.spot.column == column and pan.spot.shelf >= from_shelf {
      result is some(number) and @pans[number].spot.shelf <= pan.spot.shelf
    }
  }

  for shelf in from_shelf..shelf_count {
    if @pan_at(Spot { shelf, column }) is some(number) { return number }
  }

  none
}

// Adds, changes or moves a pan. Returns false if another pan is in the way.
pub fn Layout.put_pan(edit self, number: PanNumber, pan: Pan) -> ignorable Bool {
  claim result == every other, it in old @pans { other == number or it.spot != pan.spot }
  claim if result { @pans.get(number) == pan } else { identical(self, old self) }

  if @pan_at(pan.spot) is some(other) and other != number { return false }
  @pans[number] = pan
  true
}

pub fn Layout.with_size(take self, number: PanNumber, size: PanSize) -> Layout {
  var changed = self
  if changed.pans.get(number) is some(pan) { changed.put_pan(number, Pan { ..pan, size }) }
  changed
}

// Gives the pan the lowest number that's free. Returns none if its spot is taken.
pub fn Layout.add_pan(edit self, pan: Pan) -> ignorable PanNumber? {
  for number in 1..=column_count * shelf_count {
    if not @pans.has(number) {
      return if @put_pan(number, pan) { number } else { none }
    }
  }

  none
}

pub fn Layout.remove_pan(edit self, number: PanNumber) { _ = @pans.swap_remove(number) }
