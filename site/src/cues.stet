// Which cues are met. They're judged from a dry start, so they depend on nothing but the layout.
import ./attic { Attic, Report }
import ./forecast { coming_reports, report_on }
import ./layout { Layout, PanNumber }

// Whether this pan has a cue, and would tip on it after Start over.
pub spec fn is_met(layout: Layout, number: PanNumber) -> Bool {
  layout.pans.get(number) is some(pan)
    and pan.cue is some(cue)
    and layout.reaches(cue)
    and report_on(Attic(layout), cue).spills.any(spill => spill.pan == number)
}

// The dry attic never leaves this function, so it can't take the place of the listener's.
pub fn reports_from_start(layout: Layout, count: Size) -> List<Report> {
  coming_reports(Attic(layout), count)
}

pub fn pans_on_cue(layout: Layout) -> Set<PanNumber> {
  claim every number: PanNumber { result.has(number) == is_met(layout, number) }

  var last_cue = 0
  for _, pan in layout.pans {
    if pan.cue is some(cue) { last_cue = max(last_cue, cue) }
  }

  reports = reports_from_start(layout, last_cue)
  var met = Set<PanNumber>()
  for number, pan in layout.pans {
    cue = pan.cue else continue
    if not layout.reaches(cue) { continue }
    if reports[cue - 1].spills.any(spill => spill.pan == number) { met.add(number) }
  }

  met
}

// The cues that a plan has to keep, and that the advice warns of missing: those that would be met
// with no repeat. A repeat only cuts a piece short, so every cue that's met now is among them.
pub fn cues_to_keep(layout: Layout) -> Set<PanNumber> { pans_on_cue(layout.without_repeat()) }

spec fn is_lost(layout: Layout, changed: Layout, number: PanNumber) -> Bool {
  is_met(layout, number) and not is_met(changed, number)
}

// The pans whose cues this change should keep and doesn't, in order.
pub fn cues_lost(layout: Layout, changed: Layout) -> List<PanNumber> {
  claim every number: PanNumber {
    result.has(number)
      == (is_lost(layout, changed, number)
        or is_lost(layout.without_repeat(), changed.without_repeat(), number))
  }

  var lost = cues_to_keep(layout).difference(cues_to_keep(changed))

  // For a new size or start, asking again with the repeat finds no more. But that's only tested,
  // and the claim is also about the attic as it really plays, so its proof needs this.
  if layout.repeat is not none or changed.repeat is not none {
    lost.add_all(pans_on_cue(layout).difference(pans_on_cue(changed)))
  }

  lost.into_list().sorted()
}
