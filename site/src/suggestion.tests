import ./helpers { attic_after, cascade, crowded_layout, layout_of, pan_on, with_repeat }
import ./layout { Hole }

test "the size that's suggested holds out until the chosen beat" {
  // Twenty drips have landed by beat 40. Sizes 5 and 10 would tip then too, but also before.
  attic = Attic(layout_of([(2, Hole { gap: 2 })], [pan_on(0, 2, 6)]))
  expect suggest_size(attic, 1, 40)?.size == 20
}

test "a pan that will already tip on the beat keeps its size" {
  expect suggest_size(Attic(cascade()), 1, 40)?.size == 4
}

test "the advice has just that pan's earlier spills that are still to come" {
  expect suggest_size(Attic(cascade()), 1, 40)?.earlier_tips == [8, 16, 24, 32]
  expect suggest_size(attic_after(16, cascade()), 1, 40)?.earlier_tips == [24, 32]
  expect suggest_size(Attic(cascade()), 2, 34)?.earlier_tips == [18]

  // At its own size, it would have tipped on beat 18.
  expect suggest_size(Attic(cascade()), 2, 26) == Suggestion { size: 9, earlier_tips: [] }
}

test "a lower pan can only be aimed at the beats when spills reach it" {
  attic = Attic(cascade())
  expect reachable_beats(attic, 2, 34) == [10, 18, 26, 34]
  expect suggest_size(attic, 2, 26)?.size == 9
  expect suggest_size(attic, 2, 27) is none
}

test "there's no size for a beat that has gone or is too far off, or for a missing pan" {
  attic = attic_after(8, cascade())
  expect suggest_size(attic, 1, each(Int.min_value(), 0, 8, 528, Int.max_value())) is none
  expect suggest_size(attic, 1, 520)?.size == 4
  expect suggest_size(attic, 3, 16) is none
}

test "there's a size for the beat of the repeat, and for none after it" {
  attic = attic_after(8, with_repeat(cascade(), 16))
  expect suggest_size(attic, 1, 16)?.size == 4 and reachable_beats(attic, 1, 512) == [16]

  // The pan tips sixteen beats from now, but that's on beat 8 again.
  expect suggest_size(attic, 1, each(17, 18, 24)) is none

  var past = attic_after(20, cascade())
  past.rearrange(attic.layout)
  expect reachable_beats(past, 1, 512).is_empty() and suggest_size(past, 1, 28) is none
}

fn really_tips(attic: Attic, number: PanNumber, size: PanSize, beat: Int) -> Bool {
  var future = resized(attic, number, size)
  while future.beat < beat - 1 { future.play() }
  future.play().spills.any(spill => spill.pan == number)
}

type FewBeats = Int where 1 <= it <= 24

test "a size is found whenever there is one" (
  holes: (Hole, Hole),
  pans: [Pan; 3],
  start: FewBeats,
  ahead: FewBeats,
) {
  attic = attic_after(start, crowded_layout(holes, pans))
  beat = start + ahead
  sizes = List.filled_by(61, i => PanSize.of(i + 4) else panic("not a size"))
  for number, _ in attic.layout.pans {
    is_possible = sizes.any(size => really_tips(attic, number, size, beat))
    expect (suggest_size(attic, number, beat) is not none) == is_possible
    expect reachable_beats(attic, number, 24).has(beat) == is_possible
  }
}

test "late in a piece, a size is found for every beat that has one, up to the horizon" {
  set_time_limit(120s)
  attic = attic_after(700, cascade())
  for number, _ in attic.layout.pans {
    var possible = Set<Int>()
    for size in 4..=64 {
      var future = resized(attic, number, size)
      for beat in 701..=1212 {
        if future.play().spills.any(spill => spill.pan == number) { possible.add(beat) }
      }
    }

    reachable = reachable_beats(attic, number, 512)
    for beat in 700..=1213 {
      expect reachable.has(beat) == possible.has(beat)
      expect (suggest_size(attic, number, beat) is not none) == possible.has(beat)
    }
  }
}
