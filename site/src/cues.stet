// Which cues are met. They're judged from a dry start, so they depend on nothing but the layout.
import ./attic { Attic, Report }
import ./forecast { coming_reports, report_on }
import ./layout { Layout, PanNumber }

// Whether this pan has a cue, and would tip on it after Start over.
pub spec fn is_met(layout: Layout, number: PanNumber) -> Bool {
  layout.pans.get(number) is some(pan)
    and pan.cue is some(cue)
    and layout.reaches(cue)
    and report_on(Attic(layout), cue).spills.any(spill => spill.pan == number)
}

// The dry attic never leaves this function, so it can't take the place of the listener's.
pub fn reports_from_start(layout: Layout, count: Size) -> List<Report> {
  coming_reports(Attic(layout), count)
}

pub fn pans_on_cue(layout: Layout) -> Set<PanNumber> {
  claim every number: PanNumber { result.has(number) == is_met(layout, number) }

  var last_cue = 0
  for _, pan in layout.pans {
    if pan.cue is some(cue) { last_cue = max(last_cue, cue) }
  }

  reports = reports_from_start(layout, last_cue)
  var met = Set<PanNumber>()
  for number, pan in layout.pans {
    cue = pan.cue else continue
    if not layout.reaches(cue) { continue }
    if reports[cue - 1].spills.any(spill => spill.pan == number) { met.add(number) }
  }

  met
}

spec fn is_lost(layout: Layout, changed: Layout, number: PanNumber) -> Bool {
  is_met(layout, number) and not is_met(changed, number)
}

// The pans whose cues this change would miss, in order. That's either as things are, or once the
// repeat is cleared.
pub fn cues_lost(layout: Layout, changed: Layout) -> List<PanNumber> {
  claim every number: PanNumber {
    result.has(number)
      == (is_lost(layout, changed, number)
        or is_lost(layout.without_repeat(), changed.without_repeat(), number))
  }

  lost = lost_between(layout, changed)
  if layout.repeat is none and changed.repeat is none { return lost.sorted() }
  lost_if_cleared = lost_between(layout.without_repeat(), changed.without_repeat())
  (lost + lost_if_cleared.filter(number => not lost.has(number))).sorted()
}

fn lost_between(layout: Layout, changed: Layout) -> List<PanNumber> {
  claim every number: PanNumber { result.has(number) == is_lost(layout, changed, number) }

  (met, still_met) = (pans_on_cue(layout), pans_on_cue(changed))
  layout.pans.keys().filter(number => met.has(number) and not still_met.has(number))
}
