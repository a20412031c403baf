// The water in the attic, beat by beat. Water falls one shelf in each beat, so everything that
// happens is on a beat, and is counted in whole drops.
import ./layout { Column, Layout, Pan, PanNumber, Spot, shelf_count }

pub const floor_level = shelf_count

// A shelf, or the floor.
pub type Level = Int where 0 <= it <= floor_level
pub type Drops = Int where it >= 0
pub type Source = roof | pan(Spot)

// Water in the air, which reaches its level on the next beat.
pub data Fall { column: Column, level: Level, drops: Drops, source: Source }

// Water has landed in a pan, and sounded it.
pub data Strike { pan: PanNumber, fall: Fall }
pub data Spill { pan: PanNumber, drops: Drops }

// What happened on one beat. A miss is water that reached the floor.
pub data Report { strikes: List<Strike> = [], spills: List<Spill> = [], misses: List<Fall> = [] }

pub type Attic {
  pub readonly layout: Layout,
  pub readonly beat: Int = 0,
  pub readonly leaked: Drops = 0,
  pub readonly falling: List<Fall> = [],
  held: Map<PanNumber, Drops> = Map(),
  pub readonly on_floor: Drops = 0,
}
  // Every drop that has come through the roof is falling, in a pan or on the floor.
  claim @leaked == @falling.sum(fall => fall.drops) + @held.values().sum() + @on_floor
  // No water is hidden in a pan that has been taken away.
  claim every number, _ in @held { @layout.pans.has(number) }

pub fn Attic.new(take layout: Layout) -> Attic {
  claim result.has_no_drip_under_a_pan()

  Attic { layout }
}

pub fn Attic.in_air(self) -> Int { @falling.sum(fall => fall.drops) }
pub fn Attic.in_pans(self) -> Int { @held.values().sum() }
pub fn Attic.water_in(self, number: PanNumber) -> Drops { @held.get(number) else 0 }

// The figures that the page shows add up.
pub proof fn every_drop_is_counted(attic: Attic) {
  claim attic.leaked == attic.in_air() + attic.in_pans() + attic.on_floor
}

spec fn is_at(fall: Fall, pan: Pan) -> Bool {
  pan.spot.column == fall.column and pan.spot.shelf == fall.level
}

spec fn is_drip_under_a_pan(fall: Fall, layout: Layout) -> Bool {
  fall.source is :roof and any _, pan in layout.pans {
    pan.spot.column == fall.column and pan.spot.shelf < fall.level
  }
}

spec fn is_drip_just_past(fall: Fall, pan: Pan) -> Bool {
  fall.source is :roof and pan.spot.column == fall.column and pan.spot.shelf == fall.level - 1
}

// This is false only for the few beats after a pan is put above a drip that's already falling.
spec fn Attic.has_no_drip_under_a_pan(self) -> Bool {
  every fall in @falling { not is_drip_under_a_pan(fall, @layout) }
}

spec fn landed_in(number: PanNumber, strikes: [Strike]) -> Int {
  strikes.sum(strike => if strike.pan == number { strike.fall.drops } else { 0 })
}

// A pan that had `water` has either kept it all, or tipped and been emptied.
spec fn has_settled(number: PanNumber, pan: Pan, water: Int, kept: Int, spills: [Spill]) -> Bool {
  if water < pan.limit() { return kept == water }
  kept == 0 and any spill in spills { spill.pan == number }
}

spec fn has_passed_on(fall: Fall, layout: Layout, falling: [Fall]) -> Bool {
  fall.level == floor_level
    or fall.target(layout) is not none
    or falling.has(Fall { ..fall, level: fall.level + 1 })
}

pub spec fn Attic.is_going_round(self) -> Bool { @layout.repeat is some(last) and @beat >= last }

spec fn with_water_moved(attic: Attic) -> (Attic, Report) {
  var next = attic
  report = next.move_water()
  (next, report)
}

// Plays the next beat. At the repeat or past it, that's beat 1 of a dry attic.
pub fn Attic.play(edit self) -> ignorable Report {
  spec goes_round = old @is_going_round()
  claim identical(
    (self, result),
    with_water_moved(if goes_round { Attic(old @layout) } else { old self }),
  )
  claim @beat == (if goes_round { 1 } else { old @beat + 1 }) and identical(@layout, old @layout)

  // No beat after the repeat is ever played.
  claim if @layout.repeat is some(last) { @beat <= last }

  // Nothing from the last time round is left in a pan or on the floor, or is heard.
  claim if goes_round {
    @on_floor == 0
      and result.strikes.is_empty()
      and result.spills.is_empty()
      and every number, _ in @layout.pans { @water_in(number) == 0 }
  }

  if not @layout.reaches(@beat + 1) { self = Attic(@layout) }
  @move_water()
}

// The part of `play` that comes after any going round. It takes no notice of the repeat.
fn Attic.move_water(edit self) -> ignorable Report {
  claim @beat == old @beat + 1 and identical(@layout, old @layout)
  claim @leaked == old @leaked + @layout.holes.values().count(hole => hole.drips_on(@beat))

  // No drip has just passed through a pan, however the attic was rearranged while it fell.
  claim every fall in @falling {
    every _, pan in @layout.pans { not is_drip_just_past(fall, pan) }
  }

  // There's no pan above the one that a drip sounds.
  claim if old @has_no_drip_under_a_pan() {
    @has_no_drip_under_a_pan()
      and every strike in result.strikes { not is_drip_under_a_pan(strike.fall, @layout) }
  }

  // Each fall that reaches a pan sounds that pan once, and nothing else sounds one.
  claim result.strikes.map(strike => strike.fall)
    == (old @falling).filter(fall => fall.target(@layout) is not none)
  claim every strike in result.strikes { strike.fall.target(@layout) == strike.pan }

  // No pan tips before its tipping point, and none is left standing at it or past it.
  claim every spill in result.spills {
    @layout.pans.get(spill.pan) is some(pan) and spill.drops >= pan.limit()
  }

  claim every number, pan in @layout.pans { @water_in(number) < pan.limit() }

  // A pan keeps what lands in it until that reaches its tipping point, and then spills all of it.
  claim every number, pan in @layout.pans {
    water = (old self).water_in(number) + landed_in(number, result.strikes)
    has_settled(number, pan, water, @water_in(number), result.spills)
  }

  claim every spill in result.spills {
    spill.drops == (old self).water_in(spill.pan) + landed_in(spill.pan, result.strikes)
  }

  // The floor gets just the water that has fallen past every shelf.
  claim result.misses == (old @falling).filter(fall => fall.level == floor_level)
  claim @on_floor == old @on_floor + result.misses.sum(fall => fall.drops)

  // Water that met nothing is one shelf lower in its column. Each spill and drip has started down.
  claim every fall in old @falling { has_passed_on(fall, @layout, @falling) }

  claim every spill in result.spills {
    @layout.pans.get(spill.pan) is some(pan)
      and @falling.has(fall_from(pan, pan.spill_column(), spill.drops))
  }

  claim every column, hole in @layout.holes {
    if hole.drips_on(@beat) {
      @falling.has(Fall { column, level: 0, drops: 1, source: :roof })
    }
  }

  @beat += 1
  var report = @land()
  report.spills = @tip()
  @leak()
  report
}

// The pan that this water lands in on the next beat.
pub fn Fall.target(self, layout: Layout) -> PanNumber? {
  claim every number, pan in layout.pans { (result == number) == is_at(self, pan) }
  claim if result is some(number) { layout.pans.has(number) }

  if @level == floor_level { return none }
  layout.pan_at(Spot { shelf: @level, column: @column })
}

fn Attic.land(edit self) -> Report {
  claim every number, _ in @layout.pans {
    @water_in(number) == (old self).water_in(number) + landed_in(number, result.strikes)
  }

  claim result.misses == (old @falling).filter(fall => fall.level == floor_level)
  claim every fall in old @falling { has_passed_on(fall, @layout, @falling) }

  var report = Report {}, passing = List<Fall>()
  for at, fall in @falling {
    invariant @leaked
      == @falling[at..].sum(it => it.drops)
        + passing.sum(it => it.drops)
        + @held.values().sum()
        + @on_floor

    invariant every number, _ in @layout.pans {
      (@held.get(number) else 0) == (old self).water_in(number) + landed_in(number, report.strikes)
    }

    invariant every earlier in @falling[..at] { has_passed_on(earlier, @layout, passing) }

    if fall.target(@layout) is some(pan) {
      @held.get_or_insert(pan, 0) += fall.drops
      report.strikes.push(Strike { pan, fall })
    } else if fall.level == floor_level {
      @on_floor += fall.drops
      report.misses.push(fall)
    } else {
      passing.push(Fall { ..fall, level: fall.level + 1 })
    }
  }

  @falling = passing
  report
}

fn Attic.tip(edit self) -> List<Spill> {
  claim @falling.starts_with(old @falling)
  claim every spill in result { spill.drops == (old self).water_in(spill.pan) }
  claim every number, pan in @layout.pans {
    has_settled(number, pan, (old self).water_in(number), @water_in(number), result)
  }

  var spills = List<Spill>()
  for number, pan in @layout.pans {
    invariant every other, it in @layout.pans {
      water = (old self).water_in(other)
      if _rest.has(other) {
        @water_in(other) == water
      } else {
        has_settled(other, it, water, @water_in(other), spills)
      }
    }

    drops = @held.get(number) else continue
    if drops < pan.limit() { continue }
    @held[number] = 0
    @falling.push(fall_from(pan, pan.spill_column(), drops))
    spills.push(Spill { pan: number, drops })
  }

  spills
}

fn Attic.leak(edit self) {
  claim @falling.starts_with(old @falling)
  claim every column, hole in @layout.holes {
    if hole.drips_on(@beat) { @falling.has(drip_from(column)) }
  }

  for column, hole in @layout.holes {
    if not hole.drips_on(@beat) { continue }
    @leaked += 1
    @falling.push(drip_from(column))
  }
}

pub fn drip_from(column: Column) -> Fall { Fall { column, level: 0, drops: 1, source: :roof } }

pub fn fall_from(pan: Pan, column: Column, drops: Drops) -> Fall {
  claim result.column == column and result.level == pan.spot.shelf + 1 and result.drops == drops
  claim result.source is not :roof

  Fall { column, level: pan.spot.shelf + 1, drops, source: :pan(pan.spot) }
}

// Changes the holes and pans between two beats. A pan that's moved or changed keeps its water, and
// one that's taken away lets its water fall from where it stood.
pub fn Attic.rearrange(edit self, layout: Layout) {
  claim identical(@layout, layout) and @beat == old @beat
  claim @leaked == old @leaked and @on_floor == old @on_floor
  claim every number, _ in layout.pans { @water_in(number) == (old self).water_in(number) }

  // It makes no difference whether a change comes just before Start over or just after it.
  claim if identical(old self, Attic(old @layout)) { identical(self, Attic(layout)) }

  // Water in the air stays where it is, and more joins it only if a pan is taken away.
  claim @falling.starts_with(old @falling)
  claim if every number, _ in old @layout.pans { layout.pans.has(number) } {
    @falling == old @falling
  }

  claim every number, pan in old @layout.pans {
    drops = (old self).water_in(number)
    layout.pans.has(number) or drops == 0 or @falling.has(fall_from(pan, pan.spot.column, drops))
  }

  for number, pan in @layout.pans {
    invariant every kept, _ in @held { layout.pans.has(kept) or _rest.has(kept) }
    invariant every kept, _ in layout.pans { @held.get(kept) == (old @held).get(kept) }
    invariant every other, it in @layout.pans {
      water = (old self).water_in(other)
      if _rest.has(other) {
        @held.get(other) == (old @held).get(other)
      } else {
        layout.pans.has(other) or water == 0 or @falling.has(fall_from(it, it.spot.column, water))
      }
    }

    if layout.pans.has(number) { continue }
    drops = @held.swap_remove(number) else continue
    if drops > 0 { @falling.push(fall_from(pan, pan.spot.column, drops)) }
  }

  @layout = layout
}
