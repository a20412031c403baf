import ./helpers { cascade, with_cue }

test "a cue is met on any beat that its own pan tips on, and on no other" {
  met = List
    .filled_by(34, i => i + 1)
    .filter(beat => pans_on_cue(with_cue(cascade(), 2, beat)).has(2))
  expect met == [18, 34]
}

test "each pan is judged by its own cue, up to the latest" {
  expect pans_on_cue(cascade()).size == 0
  layout = with_cue(with_cue(cascade(), 1, 512), 2, 8)
  expect pans_on_cue(layout) == Set.of([1])
}
