import ./helpers { cascade, with_cue, with_repeat }

test "a cue is met on any beat that its own pan tips on, and on no other" {
  met = List
    .filled_by(34, i => i + 1)
    .filter(beat => pans_on_cue(with_cue(cascade(), 2, beat)).has(2))
  expect met == [18, 34]
}

test "each pan is judged by its own cue, up to the latest" {
  expect pans_on_cue(cascade()).size == 0
  layout = with_cue(with_cue(cascade(), 1, 512), 2, 8)
  expect pans_on_cue(layout) == Set.of([1])
}

test "a cue can be met on the beat of the repeat, but not after it" {
  // Pan 1 tips on every eighth beat that's played, even when the attic goes round after 16.
  layout = with_repeat(cascade(), 16)
  expect [8, 16, 24, 32].filter(beat => pans_on_cue(with_cue(layout, 1, beat)).has(1)) == [8, 16]
}

test "a change loses cues on either side of the repeat, and each is named once, in order" {
  layout = with_repeat(with_cue(with_cue(cascade(), 1, 24), 2, 18), each(8, 20, 24))
  expect cues_lost(layout, layout.with_size(1, 5)) == [1, 2]
  expect cues_lost(layout, layout.with_size(2, 9)) == [2]
}
