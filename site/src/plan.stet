// Changes that meet a pan's cue. A Plan can be had only by playing them out from the start.
import ./cues { cues_lost, is_met, pans_on_cue }
import ./layout { Column, Delay, Hole, Layout, Pan, PanNumber, PanSize }

pub type Change =
  | size(pan: PanNumber, from: PanSize, to: PanSize)
  | start(column: Column, from: Delay, to: Delay)

pub fn Change.label(self) -> Text {
  match self {
    :size(pan, from, to) => "Pan {pan}: size {from} to {to}"
    :start(column, from, to) => "Hole {column + 1}: starting beat {from + 1} to {to + 1}"
  }
}

pub type Plan {
  pub readonly pan: PanNumber,
  pub readonly changes: List<Change>,
  pub readonly before: Layout,
  pub readonly after: Layout,
}
  // It meets its cue, and leaves every met cue met.
  claim is_met(@after, @pan)
  claim every number: PanNumber { is_met(@after, number) or not is_met(@before, number) }
  // Nor does it spoil a cue for when the repeat is cleared.
  claim every number: PanNumber {
    is_met(@after.without_repeat(), number) or not is_met(@before.without_repeat(), number)
  }
  // It makes each change that it lists, and no other.
  claim every change in @changes { is_made(change, @before, @after) }
  claim differs_only_by(@changes, @before, @after)

spec fn is_made(change: Change, before: Layout, after: Layout) -> Bool {
  match change {
    :size(pan, from, to) =>
      from != to and before.pans.get(pan)?.size == from and after.pans.get(pan)?.size == to
    :start(column, from, to) => from != to
      and before.holes.get(column)?.delay == from
      and after.holes.get(column)?.delay == to
  }
}

spec fn differs_only_by(changes: [Change], before: Layout, after: Layout) -> Bool {
  after.repeat == before.repeat
    and (every number, _ in after.pans { before.pans.has(number) })
    and (every column, _ in after.holes { before.holes.has(column) })
    and (every number, was in before.pans {
      after.pans.get(number) is some(now)
        and now == Pan { ..was, size: now.size }
        and (now.size == was.size or changes.has(:size(number, was.size, now.size)))
    })
    and (every column, was in before.holes {
      after.holes.get(column) is some(now)
        and now.gap == was.gap
        and (now.delay == was.delay or changes.has(:start(column, was.delay, now.delay)))
    })
}

// Returns none unless the changes fit this layout, meet this pan's cue and lose no other.
pub fn Plan.of(before: Layout, pan: PanNumber, changes: [Change]) -> Plan? {
  claim if result is some(plan) {
    identical(plan.before, before) and plan.pan == pan and plan.changes == changes
  }

  after = try with_changes(before, changes)
  if not pans_on_cue(after).has(pan) or not cues_lost(before, after).is_empty() { return none }
  Plan { pan, changes, before, after }
}

// Returns none if a change doesn't fit, changes nothing, or is to something already changed.
pub fn with_changes(before: Layout, changes: [Change]) -> Layout? {
  claim if result is some(after) {
    differs_only_by(changes, before, after)
      and every change in changes { is_made(change, before, after) }
  }

  var after = before
  for change in changes {
    match change {
      :size(number, from, to) => {
        pan = try before.pans.get(number)
        if from == to or pan.size != from or after.pans.get(number) != pan { return none }
        after = after.with_size(number, to)
      }
      :start(column, from, to) => {
        hole = try before.holes.get(column)
        if from == to or hole.delay != from or after.holes.get(column) != hole { return none }
        if to >= hole.gap { return none }
        after.holes[column] = Hole { ..hole, delay: to }
      }
    }
  }

  after
}
