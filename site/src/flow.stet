// Works out a dry start's spills one pan at a time, which is far quicker than playing the attic.
//
// Water takes one beat for each shelf, whether it falls past or is spilled. So here it's timed by
// its departure, which is the beat on which the drip that set it moving left the roof. A spill then
// has the same departure as the water that caused it. Flows know nothing of the repeat.
import ./layout { Column, Layout, Pan, PanNumber }

// The drops that pass some point, by departure. Nothing departs on beat 0.
pub type Flow = List<Int>

// The departure of the water that reaches this pan on this beat.
pub fn departure_for(pan: Pan, beat: Int) -> Size { max(beat - 1 - pan.spot.shelf, 0) }

fn pan_below(layout: Layout, number: PanNumber) -> PanNumber? {
  pan = layout.pans[number]
  layout.first_pan_in(pan.spill_column(), pan.spot.shelf + 1)
}

// This pan, and then each one that its water passes through.
pub fn course_from(layout: Layout, number: PanNumber) -> List<PanNumber> {
  var course: List<PanNumber> = [number]
  while pan_below(layout, course[course.size - 1]) is some(next) { course.push(next) }
  course
}

pub fn pans_upstream(layout: Layout, number: PanNumber) -> List<PanNumber> {
  layout.pans.keys().filter(it => it != number and course_from(layout, it).has(number)).sorted()
}

pub fn holes_upstream(layout: Layout, number: PanNumber) -> List<Column> {
  layout.holes.keys().sorted().filter(column => {
    layout.first_pan_in(column, 0) is some(first) and course_from(layout, first).has(number)
  })
}

// What lands in each pan, up to the last departure.
pub fn inflows_of(layout: Layout, last_departure: Size) -> Map<PanNumber, Flow> {
  var inflows = Map<PanNumber, Flow>()
  for number, _ in layout.pans { inflows[number] = List.filled(last_departure + 1, 0) }
  for column, hole in layout.holes {
    first = layout.first_pan_in(column, 0) else continue
    for departure in 1..=last_departure {
      if hole.drips_on(departure) { inflows[first][departure] += 1 }
    }
  }

  for number in layout.pans.keys().sorted_by(it => layout.pans[it].spot.shelf) {
    next = pan_below(layout, number) else continue
    inflows[next] = joined(inflows[next], spilled(inflows[number], layout.pans[number].limit()))
  }

  inflows
}

pub fn joined(a: Flow, b: Flow) -> Flow {
  List.filled_by(a.size, departure => a[departure] + b[departure])
}

pub fn without(a: Flow, b: Flow) -> Flow {
  List.filled_by(a.size, departure => a[departure] - b[departure])
}

// What leaves a pan that tips at this many drops.
pub fn spilled(inflow: Flow, limit: Int) -> Flow {
  var outflow = List.filled(inflow.size, 0), water = 0
  for departure, drops in inflow {
    water += drops
    if water >= limit { outflow[departure] = replace(edit water, 0) }
  }

  outflow
}

// This is `spilled(inflow, limit)[departure] > 0`, without the list.
pub fn is_tipped_by(departure: Size, inflow: Flow, limit: Int) -> Bool {
  if inflow[departure] == 0 { return false }
  var water = 0
  for earlier in 0..departure {
    water += inflow[earlier]
    if water >= limit { water = 0 }
  }

  water + inflow[departure] >= limit
}
