import ./helpers { attic_after, cascade, crowded_layout, layout_of, pan_on, with_repeat }
import ./layout { Hole, Repeat }

fn counts(attic: Attic) -> (Int, Int, Int) { (attic.in_air(), attic.in_pans(), attic.on_floor) }

test "a drip sounds the upper of two pans, a beat for each shelf after it leaves" {
  var attic = Attic(layout_of([(4, Hole { gap: 16 })], [pan_on(3, 4, 8), pan_on(1, 4, 8)]))
  var heard = List<(Int, Int)>()
  for beat in 1..=20 {
    for strike in attic.play().strikes { heard.push((beat, strike.pan)) }
  }

  expect heard == [(3, 2), (19, 2)]
}

test "a drip with no pan in its path reaches the floor" {
  var attic = attic_after(5, layout_of([(4, Hole { gap: 16 })], [pan_on(0, 3, 8)]))
  expect counts(attic) == (1, 0, 0)
  expect attic.play().misses.map(fall => fall.column) == [4]
  expect counts(attic) == (0, 0, 1)
}

test "a pan tips all its water into the one below, which tips in its turn" {
  var attic = attic_after(7, cascade())
  expect attic.water_in(1) == 3
  expect attic.play().spills == [Spill { pan: 1, drops: 4 }]
  expect counts(attic) == (4, 0, 0)
  expect attic_after(10, cascade()).water_in(2) == 4
  expect counts(attic_after(18, cascade())) == (8, 1, 0)
  expect counts(attic_after(20, cascade())) == (0, 2, 8)
}

test "a pan that's taken away drops its water on the one beneath" {
  var layout = layout_of([(0, Hole { gap: 2 })], [pan_on(0, 0, 9, pour: :right), pan_on(1, 0, 9)])
  var attic = attic_after(6, layout)
  layout.remove_pan(1)
  attic.rearrange(layout)
  expect counts(attic) == (3, 0, 0)
  attic.play()
  expect attic.water_in(2) == 3
}

test "a moved pan keeps its water, and tips on the next beat if that's now too much" {
  var layout = cascade()
  var attic = attic_after(6, layout)
  layout.put_pan(1, Pan { ..pan_on(3, 7, 4), tipping_point: 50 })
  attic.rearrange(layout)
  expect attic.water_in(1) == 3
  expect attic.play().spills == [Spill { pan: 1, drops: 3 }]
}

test "a pan that's put above a falling drip doesn't take it from the pan below" {
  var layout = layout_of([(0, Hole { gap: 16 })], [pan_on(2, 0, 9)])
  var attic = attic_after(3, layout)
  layout.add_pan(pan_on(0, 0, 9))
  attic.rearrange(layout)
  expect attic.play().strikes.map(strike => strike.pan) == [1]
}

test "the beat after the repeat is beat 1, with everything dry and a new count" {
  var attic = attic_after(20, with_repeat(cascade(), 20))
  expect (attic.beat, attic.leaked, counts(attic)) == (20, 10, (0, 2, 8))
  expect attic.play() == Report {}
  expect (attic.beat, attic.leaked, counts(attic)) == (1, 1, (1, 0, 0))
}

test "a repeat that's set at its beat or past it keeps the water until the next beat" {
  var attic = attic_after(20, cascade())
  attic.rearrange(with_repeat(cascade(), each(8, 19, 20)))
  expect (attic.beat, counts(attic)) == (20, (0, 2, 8))
  attic.play()
  expect (attic.beat, counts(attic)) == (1, (1, 0, 0))
}

// The model follows each drop by itself, where the attic keeps totals.
data ModelDrop { column: Int, level: Int, is_resting: Bool = false }

fn is_in(drop: ModelDrop, pan: Pan) -> Bool {
  drop.is_resting and drop.column == pan.spot.column and drop.level == pan.spot.shelf
}

fn play_model(edit drops: List<ModelDrop>, layout: Layout, beat: Int) {
  for edit drop in drops {
    drop.is_resting = true
    if drop.level < 4 and not layout.pans.any((_, pan) => is_in(drop, pan)) {
      drop = ModelDrop { column: drop.column, level: drop.level + 1 }
    }
  }

  for _, pan in layout.pans {
    if drops.count(drop => is_in(drop, pan)) * 100 < pan.size * pan.tipping_point { continue }
    for edit drop in drops {
      if not is_in(drop, pan) { continue }
      drop = ModelDrop { column: drop.column, level: drop.level + 1 }
      if pan.pour == :left and drop.column > 0 { drop.column -= 1 }
      if pan.pour == :right and drop.column < 8 { drop.column += 1 }
    }
  }

  for column, hole in layout.holes {
    since_first = beat - 1 - hole.delay
    if since_first >= 0 and since_first % hole.gap == 0 {
      drops.push(ModelDrop { column, level: 0 })
    }
  }
}

test "the attic agrees with a model of single drops" (holes: (Hole, Hole), pans: List<Pan>) {
  expect_same_as_model(crowded_layout(holes, pans))
}

type ShortRepeat = Repeat where it < 60

test "so does one that goes round" (holes: (Hole, Hole), pans: List<Pan>, repeat: ShortRepeat) {
  expect_same_as_model(with_repeat(crowded_layout(holes, pans), repeat))
}

fn expect_same_as_model(layout: Layout) {
  var attic = Attic(layout), drops = List<ModelDrop>()
  for played in 0..60 {
    beat = 1 + played % (layout.repeat else 60)
    if beat == 1 { drops = [] }
    attic.play()
    play_model(edit drops, layout, beat)
    expect attic.beat == beat and attic.leaked == drops.size
    expect attic.in_air() == drops.count(drop => not drop.is_resting)
    for number, pan in layout.pans {
      expect attic.water_in(number) == drops.count(drop => is_in(drop, pan))
    }
  }
}
