import random
import ./helpers { cascade, crowded_layout, with_cue, with_repeat }
import ./layout { Hole, Pan, Repeat }

test "a cue is met on any beat that its own pan tips on, and on no other" {
  met = List
    .filled_by(34, i => i + 1)
    .filter(beat => pans_on_cue(with_cue(cascade(), 2, beat)).has(2))
  expect met == [18, 34]
}

test "each pan is judged by its own cue, up to the latest" {
  expect pans_on_cue(cascade()).size == 0
  layout = with_cue(with_cue(cascade(), 1, 512), 2, 8)
  expect pans_on_cue(layout) == Set.of([1])
}

test "a cue can be met on the beat of the repeat, but not after it" {
  // Pan 1 tips on every eighth beat that's played, even when the attic goes round after 16.
  layout = with_repeat(cascade(), 16)
  expect [8, 16, 24, 32].filter(beat => pans_on_cue(with_cue(layout, 1, beat)).has(1)) == [8, 16]
}

test "a change loses cues on either side of the repeat, and each is named once, in order" {
  layout = with_repeat(with_cue(with_cue(cascade(), 1, 24), 2, 18), each(8, 20, 24))
  expect cues_lost(layout, layout.with_size(1, 5)) == [1, 2]
  expect cues_lost(layout, layout.with_size(2, 9)) == [2]
}

type ShortRepeat = Repeat where it < 60

// The search for a plan relies on this, since it looks only at the cues to keep.
test "the cues that are met are those to keep that aren't after the repeat" (
  holes: (Hole, Hole),
  pans: List<Pan>,
  repeat: ShortRepeat,
  seed: u32,
) {
  // A drawn cue is seldom met, so most are moved to beats on which their pans tip.
  var dice = random.new(seed), layout = crowded_layout(holes, pans)
  for i, report in reports_from_start(layout, 60) {
    for spill in report.spills {
      if dice.below(2) == 0 { layout = with_cue(layout, spill.pan, i + 1) }
    }
  }

  layout = with_repeat(layout, repeat)
  (met, to_keep) = (pans_on_cue(layout), cues_to_keep(layout))
  for number, pan in layout.pans {
    expect met.has(number) == (to_keep.has(number) and pan.cue is some(cue) and cue <= repeat)
  }
}
