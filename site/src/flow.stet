// Works out a dry start's spills one pan at a time, which is far quicker than playing the attic.
//
// Water takes one beat for each shelf, whether it falls past or is spilled. So here it's timed by
// its round, which is the beat on which the drip that set it moving left the roof. A spill then
// lands in the next pan in the same round.
import ./layout { Column, Layout, Pan, PanNumber }

// The drops that pass some point, by round. There are none in round 0.
pub type Flow = List<Int>

// The round whose water reaches this pan on this beat.
pub fn round_of(pan: Pan, beat: Int) -> Size { max(beat - 1 - pan.spot.shelf, 0) }

fn pan_below(layout: Layout, number: PanNumber) -> PanNumber? {
  pan = layout.pans[number]
  layout.first_pan_in(pan.spill_column(), pan.spot.shelf + 1)
}

// This pan, and then each one that its water passes through.
pub fn course_from(layout: Layout, number: PanNumber) -> List<PanNumber> {
  var course: List<PanNumber> = [number]
  while pan_below(layout, course[course.size - 1]) is some(next) { course.push(next) }
  course
}

pub fn pans_upstream(layout: Layout, number: PanNumber) -> List<PanNumber> {
  layout.pans.keys().filter(it => it != number and course_from(layout, it).has(number)).sorted()
}

pub fn holes_upstream(layout: Layout, number: PanNumber) -> List<Column> {
  layout.holes.keys().sorted().filter(column => {
    layout.first_pan_in(column, 0) is some(first) and course_from(layout, first).has(number)
  })
}

// What lands in each pan, up to the last round.
pub fn inflows_of(layout: Layout, last_round: Size) -> Map<PanNumber, Flow> {
  var inflows = Map<PanNumber, Flow>()
  for number, _ in layout.pans { inflows[number] = List.filled(last_round + 1, 0) }
  for column, hole in layout.holes {
    first = layout.first_pan_in(column, 0) else continue
    for round in 1..=last_round {
      if hole.drips_on(round) { inflows[first][round] += 1 }
    }
  }

  for number in layout.pans.keys().sorted_by(it => layout.pans[it].spot.shelf) {
    next = pan_below(layout, number) else continue
    inflows[next] = joined(inflows[next], spilled(inflows[number], layout.pans[number].limit()))
  }

  inflows
}

pub fn joined(a: Flow, b: Flow) -> Flow { List.filled_by(a.size, round => a[round] + b[round]) }
pub fn without(a: Flow, b: Flow) -> Flow { List.filled_by(a.size, round => a[round] - b[round]) }

// What leaves a pan that tips at this many drops.
pub fn spilled(inflow: Flow, limit: Int) -> Flow {
  var outflow = List.filled(inflow.size, 0), water = 0
  for round, drops in inflow {
    water += drops
    if water >= limit { outflow[round] = replace(edit water, 0) }
  }

  outflow
}

// This is `spilled(inflow, limit)[round] > 0`, without the list.
pub fn tips_in(round: Size, inflow: Flow, limit: Int) -> Bool {
  if inflow[round] == 0 { return false }
  var water = 0
  for earlier in 0..round {
    water += inflow[earlier]
    if water >= limit { water = 0 }
  }

  water + inflow[round] >= limit
}
