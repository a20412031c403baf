// Predicts the coming beats by playing them on a copy of the attic.
import ./attic { Attic, Drops, Report }
import ./layout { PanNumber }

fn next_beat(attic: Attic) -> (Attic, Report) {
  var next = attic
  report = next.advance()
  (next, report)
}

// The attic once it has played this many more beats, untouched.
spec fn later(attic: Attic, beats: Int) -> Attic {
  if beats <= 0 { attic } else { next_beat(later(attic, beats - 1)).0 }
}

// What will happen on a coming beat, if the attic is left alone until then.
pub spec fn report_on(attic: Attic, beat: Int) -> Report {
  next_beat(later(attic, beat - attic.beat - 1)).1
}

// What happens on each of the next `count` beats.
pub fn coming_reports(attic: Attic, count: Size) -> List<Report> {
  claim result.size == count
  claim every i in 0..count { identical(result[i], report_on(attic, attic.beat + 1 + i)) }

  var future = copy attic, reports = List<Report>()
  for played in 0..count {
    invariant identical(future, later(attic, played))

    reports.push(future.advance())
  }

  reports
}

pub data ComingSpill { beat: Int, pan: PanNumber, drops: Drops }

// `water` has what each pan holds now, and then what it holds after each coming beat.
pub data Forecast { spills: List<ComingSpill>, water: Map<PanNumber, List<Int>> }

pub fn Forecast.new(attic: Attic, beats: Size) -> Forecast {
  var spills = List<ComingSpill>()
  var water = Map<PanNumber, List<Int>>()
  for number, _ in attic.layout.pans { water[number] = [attic.water_in(number)] }

  for i, report in coming_reports(attic, beats) {
    for _, edit levels in water { levels.push(levels[i]) }
    for strike in report.strikes { water[strike.pan][i + 1] += strike.fall.drops }
    for spill in report.spills {
      water[spill.pan][i + 1] -= spill.drops
      spills.push(ComingSpill { beat: attic.beat + 1 + i, pan: spill.pan, drops: spill.drops })
    }
  }

  Forecast { spills, water }
}

pub fn Forecast.spills_of(self, pan: PanNumber) -> List<ComingSpill> {
  @spills.filter(spill => spill.pan == pan)
}
