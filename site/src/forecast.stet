// Predicts the coming beats by playing them on a copy of the attic.
import ./attic { Attic, Drops, Report }
import ./layout { PanNumber }

fn next_beat(attic: Attic) -> (Attic, Report) {
  var next = attic
  report = next.play()
  (next, report)
}

// The attic once it has played this many more beats, untouched.
spec fn later(attic: Attic, beats: Int) -> Attic {
  if beats <= 0 { attic } else { next_beat(later(attic, beats - 1)).0 }
}

// What will happen this many beats from now, if the attic is left alone until then.
spec fn report_in(attic: Attic, ahead: Int) -> Report { next_beat(later(attic, ahead - 1)).1 }

// The same, for a beat that comes before the attic next goes round.
pub spec fn report_on(attic: Attic, beat: Int) -> Report { report_in(attic, beat - attic.beat) }

// What happens on each of the next `count` beats.
pub fn coming_reports(attic: Attic, count: Size) -> List<Report> {
  claim result.size == count
  claim every i in 0..count { identical(result[i], report_in(attic, i + 1)) }

  // Once it goes round, each beat is just as it is after Start over, whatever water there was.
  claim if attic.is_going_round() {
    every i in 0..count { identical(result[i], report_in(Attic(attic.layout), i + 1)) }
  }

  var future = copy attic, reports = List<Report>()
  for played in 0..count {
    invariant identical(future, later(attic, played))
    invariant if attic.is_going_round() and played > 0 {
      identical(future, later(Attic(attic.layout), played))
    }

    invariant if attic.is_going_round() {
      every i in 0..played { identical(reports[i], report_in(Attic(attic.layout), i + 1)) }
    }

    reports.push(future.play())
  }

  reports
}

spec fn is_cut_off(attic: Attic, ahead: Int) -> Bool {
  attic.layout.repeat is some(last) and attic.beat + ahead > last
}

// The attic just as it would be if this many beats were played one by one.
pub fn skipped_ahead(attic: Attic, beats: Size) -> Attic {
  claim identical(result, later(attic, beats))
  claim if attic.is_going_round() and beats > 0 {
    identical(result, later(Attic(attic.layout), beats))
  }

  // The count gets to a later beat unless that's after the repeat.
  claim (result.beat == attic.beat + beats) == (beats == 0 or not is_cut_off(attic, beats))

  var future = attic
  for played in 0..beats {
    invariant identical(future, later(attic, played))
    invariant if attic.is_going_round() and played > 0 {
      identical(future, later(Attic(attic.layout), played))
    }

    invariant identical(future.layout, attic.layout) and future.beat <= attic.beat + played
    invariant (future.beat == attic.beat + played) == (played == 0 or not is_cut_off(attic, played))

    future.play()
  }

  future
}

// It comes `ahead` beats from now, when the counter reads `beat`.
pub data ComingSpill { ahead: Int, beat: Int, pan: PanNumber, drops: Drops }

// `water` has what each pan holds now, and then what it holds after each coming beat.
pub data Forecast { spills: List<ComingSpill>, water: Map<PanNumber, List<Int>> }

spec fn will_happen(coming: ComingSpill, attic: Attic) -> Bool {
  coming.ahead >= 1
    and later(attic, coming.ahead).beat == coming.beat
    and any spill in report_in(attic, coming.ahead).spills {
      spill.pan == coming.pan and spill.drops == coming.drops
    }
}

spec fn lists_spills_in(ahead: Int, attic: Attic, listed: [ComingSpill]) -> Bool {
  every spill in report_in(attic, ahead).spills {
    any coming in listed { coming.ahead == ahead and coming.pan == spill.pan }
  }
}

spec fn is_in_order(spills: [ComingSpill]) -> Bool {
  every i in 1..spills.size { spills[i - 1].ahead <= spills[i].ahead }
}

pub fn Forecast.new(attic: Attic, beats: Size) -> Forecast {
  // Every spill that's forecast will happen, and every one that will happen is forecast, in order.
  claim every coming in result.spills { will_happen(coming, attic) }
  claim every i in 0..beats { lists_spills_in(i + 1, attic, result.spills) }
  claim is_in_order(result.spills)

  var future = copy attic, spills = List<ComingSpill>()
  var water = Map<PanNumber, List<Int>>()
  for number, _ in attic.layout.pans { water[number] = [attic.water_in(number)] }

  for i in 0..beats {
    invariant identical(future, later(attic, i))
    invariant every done in 0..i { lists_spills_in(done + 1, attic, spills) }
    invariant is_in_order(spills) and every coming in spills { coming.ahead <= i }

    report = future.play()
    for number, edit levels in water { levels.push(future.water_in(number)) }
    (ahead, beat) = (i + 1, future.beat)
    spills += report.spills.map(it => ComingSpill { ahead, beat, pan: it.pan, drops: it.drops })
  }

  Forecast { spills, water }
}

pub fn Forecast.spills_of(self, pan: PanNumber) -> List<ComingSpill> {
  @spills.filter(spill => spill.pan == pan)
}
