// Finds a size at which a pan would tip on a chosen beat. A quick estimate proposes the size, and
// playing the whole attic forward decides whether it's offered.
import ./attic { Attic }
import ./cues { reports_from_start }
import ./forecast { coming_reports, report_on }
import ./layout { Layout, Pan, PanNumber, PanSize, largest_size, smallest_size }

// How many beats ahead the page looks.
pub const horizon = 512

// The attic as it would be if this pan were swapped now for one of another size.
pub fn resized(attic: Attic, number: PanNumber, size: PanSize) -> Attic {
  claim result.beat == attic.beat and result.falling == attic.falling
  claim identical(result.layout.holes, attic.layout.holes)
  claim result.layout.repeat == attic.layout.repeat
  claim every other, _ in result.layout.pans { attic.layout.pans.has(other) }
  claim every other, pan in attic.layout.pans {
    result.layout.pans.get(other) == (if other == number { Pan { ..pan, size } } else { pan })
      and result.water_in(other) == attic.water_in(other)
  }

  var changed = attic
  changed.rearrange(attic.layout.with_size(number, size))
  changed
}

spec fn tips_on(attic: Attic, number: PanNumber, beat: Int) -> Bool {
  beat > attic.beat and report_on(attic, beat).spills.any(spill => spill.pan == number)
}

// `earlier_tips` has the coming beats, before the chosen one, on which this size tips too.
pub data Suggestion { size: PanSize, earlier_tips: List<Int> }

spec fn tips_before(attic: Attic, number: PanNumber, beat: Int) -> [Int] {
  range_list(attic.beat + 1, beat).filter(earlier => tips_on(attic, number, earlier))
}

// The pan's own size is best if it works. Otherwise the best is the one that tips the fewest times
// on the way, and then the one that changes the pan's note least.
pub fn suggest_size(attic: Attic, number: PanNumber, beat: Int) -> Suggestion? {
  claim if result is some(found) { tips_on(resized(attic, number, found.size), number, beat) }
  claim if result is some(found) {
    found.earlier_tips == tips_before(resized(attic, number, found.size), number, beat)
  }

  // Nothing is promised for a beat that never comes.
  claim if result is not none { attic.layout.reaches(beat) }

  pan = try attic.layout.pans.get(number)
  if beat <= attic.beat or beat > attic.beat + horizon { return none }
  if not attic.layout.reaches(beat) { return none }
  ahead = beat - attic.beat
  working = try_every_size(attic, number, ahead).filter(trial => trial.tips.has(beat))
  best = try working.min_by(trial => {
    (trial.size != pan.size, trial.tips.size, (trial.size - pan.size).abs())
  })

  var tips = coming_tips(resized(attic, number, best.size), number, ahead)
  if tips.pop() == beat { Suggestion { size: best.size, earlier_tips: tips } } else { none }
}

// The suggestion as it would be after Start over, which is how each later time round begins. The
// dry attic never leaves this function, so it can't take the place of the listener's.
pub fn suggest_size_from_start(layout: Layout, number: PanNumber, beat: Int) -> Suggestion? {
  claim if result is some(found) {
    dry = Attic(layout.with_size(number, found.size))
    layout.reaches(beat)
      and tips_on(dry, number, beat)
      and found.earlier_tips == tips_before(dry, number, beat)
  }

  suggest_size(Attic(layout), number, beat)
}

pub fn tips_from_start(layout: Layout, number: PanNumber, beat: Size) -> Bool {
  claim result == tips_on(Attic(layout), number, beat)

  report = reports_from_start(layout, beat).last() else return false
  report.spills.any(spill => spill.pan == number)
}

// Those of the next `ahead` beats on which this pan tips.
fn coming_tips(attic: Attic, number: PanNumber, ahead: Size) -> List<Int> {
  claim result == tips_before(attic, number, attic.beat + 1 + ahead)

  var tips = List<Int>()
  for i, report in coming_reports(attic, ahead) {
    if report.spills.any(spill => spill.pan == number) { tips.push(attic.beat + 1 + i) }
  }

  tips
}

// Those of the next `most_ahead` beats on which some size would tip this pan, in order, and no
// further than the repeat.
pub fn reachable_beats(attic: Attic, number: PanNumber, most_ahead: Size) -> List<Int> {
  ahead = if attic.layout.repeat is some(last) {
    (last - attic.beat).clamp(0, most_ahead)
  } else {
    most_ahead
  }

  var is_reachable = List.filled(ahead, false)
  for trial in try_every_size(attic, number, ahead) {
    for beat in trial.tips { is_reachable[beat - attic.beat - 1] = true }
  }

  List.filled_by(ahead, i => i).filter(i => is_reachable[i]).map(i => attic.beat + 1 + i)
}

// The beats on which a pan of this size would tip.
data Trial { size: PanSize, tips: List<Int> }

// Water only moves down, so what lands in a pan doesn't depend on that pan's size, and one
// forecast serves for all the sizes.
fn try_every_size(attic: Attic, number: PanNumber, ahead: Size) -> List<Trial> {
  pan = attic.layout.pans.get(number) else return []
  arrivals = coming_reports(attic, ahead).map(report => {
    report.strikes.sum(strike => if strike.pan == number { strike.fall.drops } else { 0 })
  })

  var trials = List<Trial>()
  for size in smallest_size..=largest_size {
    limit = Pan { ..pan, size }.limit()
    var water = attic.water_in(number), tips = List<Int>()
    for i, drops in arrivals {
      water += drops
      if water < limit { continue }
      tips.push(attic.beat + 1 + i)
      water = 0
    }

    trials.push(Trial { size, tips })
  }

  trials
}
