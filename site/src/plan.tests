import ./helpers { cascade, layout_of, pan_on, with_cue }

test "a change is listed with the numbers that the settings show" {
  expect Change.size(1, 24, 31).label() == "Pan 1: size 24 to 31"
  expect Change.start(1, 0, 2).label() == "Hole 2: starting beat 1 to 3"
}

test "changes are a plan only if they meet the cue, and lose no other" {
  layout = with_cue(cascade(), 1, 11)
  changes: List<Change> = [:size(1, 4, 5), :start(2, 0, 1)]
  pans = [Pan { ..pan_on(0, 2, 5, pour: :right), cue: 11 }, pan_on(2, 3, 6)]
  expect Plan.of(layout, 1, changes)?.after == layout_of([(2, Hole { gap: 2, delay: 1 })], pans)
  expect Plan.of(layout, 1, changes[..1]) is none

  // Pan 2 tips on beat 18 as things are, but not on 19.
  expect Plan.of(with_cue(layout, 2, 18), 1, changes) is none
  expect Plan.of(with_cue(layout, 2, 19), 1, changes) is not none
}

test "changes that don't fit the layout are refused" {
  misfits: List<List<Change>> = [
    [:size(3, 4, 5)],
    [:size(1, 6, 5)],
    [:size(1, 4, 4)],
    [:size(1, 4, 5), :size(1, 4, 6)],
    [:start(0, 0, 1)],
    [:start(2, 1, 0)],
    [:start(2, 0, 2)],
  ]

  for changes in misfits { expect with_changes(cascade(), changes) is none }
}
