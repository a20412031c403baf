// Predicts the coming beats by playing them on a copy of the attic.
import ./attic { Attic, Drops, Report }
import ./layout { PanNumber }

fn next_beat(attic: Attic) -> (Attic, Report) {
  var next = attic
  report = next.advance()
  (next, report)
}

// The attic once it has played this many more beats, untouched.
spec fn later(attic: Attic, beats: Int) -> Attic {
  if beats <= 0 { attic } else { next_beat(later(attic, beats - 1)).0 }
}

// What will happen on a coming beat, if the attic is left alone until then.
pub spec fn report_on(attic: Attic, beat: Int) -> Report {
  next_beat(later(attic, beat - attic.beat - 1)).1
}

// What happens on each of the next `count` beats.
pub fn coming_reports(attic: Attic, count: Size) -> List<Report> {
  claim result.size == count
  claim every i in 0..count { identical(result[i], report_on(attic, attic.beat + 1 + i)) }

  var future = copy attic, reports = List<Report>()
  for played in 0..count {
    invariant identical(future, later(attic, played))

    reports.push(future.advance())
  }

  reports
}

// The attic just as it would be if this many beats were played one by one.
pub fn skipped_ahead(attic: Attic, beats: Size) -> Attic {
  claim identical(result, later(attic, beats)) and result.beat == attic.beat + beats

  var future = attic
  for played in 0..beats {
    invariant identical(future, later(attic, played))

    future.advance()
  }

  future
}

pub data ComingSpill { beat: Int, pan: PanNumber, drops: Drops }

// `water` has what each pan holds now, and then what it holds after each coming beat.
pub data Forecast { spills: List<ComingSpill>, water: Map<PanNumber, List<Int>> }

spec fn will_happen(coming: ComingSpill, attic: Attic) -> Bool {
  coming.beat > attic.beat and any spill in report_on(attic, coming.beat).spills {
    spill.pan == coming.pan and spill.drops == coming.drops
  }
}

spec fn lists_spills_on(beat: Int, attic: Attic, listed: [ComingSpill]) -> Bool {
  every spill in report_on(attic, beat).spills {
    any coming in listed { coming.beat == beat and coming.pan == spill.pan }
  }
}

spec fn is_in_order(spills: [ComingSpill]) -> Bool {
  every i in 1..spills.size { spills[i - 1].beat <= spills[i].beat }
}

pub fn Forecast.new(attic: Attic, beats: Size) -> Forecast {
  // Every spill that's forecast will happen, and every one that will happen is forecast, in order.
  claim every coming in result.spills { will_happen(coming, attic) }
  claim every i in 0..beats { lists_spills_on(attic.beat + 1 + i, attic, result.spills) }
  claim is_in_order(result.spills)

  var spills = List<ComingSpill>()
  var water = Map<PanNumber, List<Int>>()
  for number, _ in attic.layout.pans { water[number] = [attic.water_in(number)] }

  for i, report in coming_reports(attic, beats) {
    invariant every done in 0..i { lists_spills_on(attic.beat + 1 + done, attic, spills) }
    invariant is_in_order(spills) and every coming in spills { coming.beat <= attic.beat + i }

    for _, edit levels in water { levels.push(levels[i]) }
    for strike in report.strikes { water[strike.pan][i + 1] += strike.fall.drops }
    for spill in report.spills { water[spill.pan][i + 1] -= spill.drops }
    beat = attic.beat + 1 + i
    spills += report.spills.map(spill => ComingSpill { beat, pan: spill.pan, drops: spill.drops })
  }

  Forecast { spills, water }
}

pub fn Forecast.spills_of(self, pan: PanNumber) -> List<ComingSpill> {
  @spills.filter(spill => spill.pan == pan)
}
