import random
import ./helpers { attic_after, cascade, crowded_layout, layout_of, pan_on }
import ./layout { Hole, Layout, Pour }
import ./piece_code { decode }

fn sounds_on(beat: Int, layout: Layout) -> List<Sound> {
  var attic = attic_after(beat - 1, layout)
  report = attic.play()
  sounds_of(report, attic, :major)
}

fn voices_on(beat: Int, layout: Layout) -> List<Voice> {
  sounds_on(beat, layout).map(sound => sound.voice)
}

test "a drip over a stack of pans makes one sound, which is the top pan's" {
  iron = Pan { ..pan_on(1, 0, 16), metal: :iron }
  layout = layout_of([(0, Hole { gap: 16 })], [iron, pan_on(0, 0, 16)])
  expect voices_on(2, layout) == [:ring(:copper, 78.0)]
  expect voices_on(each(1, 3, 4, 5, 6), layout).is_empty()
}

test "a drip on the floor is silent" {
  expect voices_on(each(1..10), layout_of([(0, Hole { gap: 1 })], [])).is_empty()
}

test "the drip that tips a pan sounds its lowest note, and the next one is high again" {
  expect voices_on(6, cascade()) == [:ring(:copper, 76.0)]
  expect voices_on(8, cascade()) == [:ring(:copper, 74.0), :slosh]
  expect voices_on(10, cascade()).has(:ring(:copper, 81.0))
}

test "a splash plays a fill down to the lower pan's new note, and a chord on that note" {
  fill_to_e: List<Voice> = [:ring(:copper, 78.0), :ring(:copper, 76.0)]
  chord_on_e: List<Voice> = [:swell(52.0), :swell(59.0), :swell(69.0)]
  drip_to_the_left: List<Voice> = [:ring(:copper, 81.0)]
  expect voices_on(10, cascade()) == drip_to_the_left + fill_to_e + chord_on_e
}

test "two splashes on one beat make one chord, and both pans ring" {
  hole = Hole { gap: 2 }
  iron = Pan { ..pan_on(1, 1, 9), metal: :iron }
  layout =
    layout_of([(0, hole), (1, hole)], [pan_on(0, 0, 4), pan_on(0, 1, 4), pan_on(1, 0, 9), iron])
  voices = voices_on(9, layout)
  expect voices.count(voice => voice is :swell(_)) == 3
  expect voices.any(voice => voice is :ring(:iron, _))
    and voices.any(voice => voice is :ring(:copper, _))
}

test "the largest splash plays the run and the chord, wherever it stands" {
  largest = each(0..3)
  var layout = Layout()

  // Every upper pan tips on beat 14. The largest splash has 13 drops, and the others 7 or 5.
  for column in 0..3 {
    (gap, size, metal) = [(1, 13, Metal.iron), (2, 7, :tin), (3, 5, :tin)][(column - largest).abs()]
    layout.holes[column] = Hole { gap }
    layout.add_pan(pan_on(0, column, size))
    layout.add_pan(Pan { ..pan_on(1, column, 64), metal })
  }

  sounds = sounds_on(15, layout)
  expect sounds.filter(it => it.voice is :swell(_)).map(it => it.column) == [largest; 3]
  expect sounds.filter(it => it.voice is :ring(:iron, _)).map(it => it.beats_late)
    == [0.0, 0.5, 1.0, 1.5, 2.0]
  expect sounds.filter(it => it.voice is :ring(:tin, _)).map(it => it.beats_late) == [0.0, 0.0]
}

fn linked(code: Str) -> Layout { (decode(code) else panic("the link is damaged")).layout }

// The metal of the pan that plays the run, and the chord's pitches.
fn lead_on(beat: Int, layout: Layout) -> (List<Metal>, List<F64>) {
  sounds = sounds_on(beat, layout)
  run = sounds.filter(it => it.beats_late > 0.0)
  (
    run.filter_map(it => if it.voice is :ring(metal, _) { metal } else { none }),
    sounds.filter_map(it => if it.voice is :swell(pitch) { pitch } else { none }),
  )
}

test "of equal splashes the leftmost leads, with an idle pan or without, and in any order" {
  var pans: List<Text> = [
    "p1.3.8.copper.16.75.down",
    "p2.1.0.iron.64.100.down",
    "p3.1.4.brass.40.100.down",
    "p4.0.0.tin.4.100.down",
    "p5.0.4.tin.4.100.down",
  ]

  var listed = List<Text>()
  for left in reverse 1..=pans.size { listed.push(pans.remove(each(0..left))) }
  var layout = linked("120-major-h0.1.0-h4.1.0-{listed.join("-")}")
  idle = layout.pans[1]

  // That's E3, B3 and A4.
  lead: (List<Metal>, List<F64>) = ([:iron], [52.0, 59.0, 69.0])
  expect lead_on(6, layout) == lead
  layout.remove_pan(1)
  expect lead_on(6, layout) == lead
  layout.add_pan(idle)
  expect lead_on(6, layout) == lead
}

test "of equal splashes in one column, the highest leads" {
  upper = "p1.1.3.tin.4.100.right-p2.0.4.tin.4.100.down"
  lower = "p3.2.4.iron.64.100.down-p4.1.4.brass.40.100.down"

  // That's D3, A3 and F♯4.
  lead: (List<Metal>, List<F64>) = ([:brass], [50.0, 57.0, 66.0])
  expect lead_on(10, linked("120-major-h3.2.0-h4.2.1-{upper}-{lower}")) == lead
}

test "two splashes that are just alike make one chord" {
  hole = Hole { gap: 16 }
  var layout =
    layout_of([(0, hole), (1, hole)], [pan_on(0, 0, 9), pan_on(0, 1, 9), pan_on(1, 0, 9)])
  var attic = attic_after(2, layout)

  // Two pans that hold a drop each are taken away from the same spot, between two beats.
  layout.remove_pan(1)
  layout.put_pan(2, pan_on(0, 0, 9))
  attic.rearrange(layout)
  layout.remove_pan(2)
  attic.rearrange(layout)
  report = attic.play()
  sounds = sounds_of(report, attic, :major)
  expect sounds.count(it => it.voice is :swell(_)) == 3
  expect sounds.count(it => it.voice is :ring(_, _)) == 2
}

test "a run swells to its last note, and has six at most" {
  iron = Pan { ..pan_on(1, 0, 64), metal: :iron }
  layout = layout_of([(0, Hole { gap: 1 })], [pan_on(0, 0, 40), iron])
  run = sounds_on(42, layout).filter(it => it.voice is :ring(:iron, _))
  expect run.size == 6
  expect every i in 1..run.size { 0.0 < run[i - 1].loudness < run[i].loudness <= 1.0 }
}

test "a spill sloshes as it leaves its pan, and again where it hits the floor" {
  layout = layout_of([(4, Hole { gap: 4 })], [pan_on(3, 4, 4, pour: :right)])
  expect sounds_on(17, layout).filter(it => it.voice is :slosh).map(it => it.column) == [4]
  expect sounds_on(18, layout) == [Sound { voice: :slosh, column: 5, loudness: 0.4 }]
}

test "of several spills at once, the largest is the one that sloshes" {
  holes: List<(Column, Hole)> = [(1, Hole { gap: 3 }), (4, Hole { gap: 1 }), (7, Hole { gap: 2 })]
  layout = layout_of(holes, [pan_on(0, 1, 5), pan_on(0, 4, 13), pan_on(0, 7, 7)])

  // All three tip on beat 14, and their water reaches the floor on beat 18.
  sloshes = sounds_on(each(14, 18), layout).filter(it => it.voice is :slosh)
  expect sloshes.map(it => it.column) == [4]
}

test "each drip or splash rings just once on its beat" (holes: (Hole, Hole), pans: List<Pan>) {
  var attic = Attic(crowded_layout(holes, pans))
  for _ in 0..60 {
    report = attic.play()
    rings = sounds_of(report, attic, :major).filter(it => it.voice is :ring(_, _))
    expect rings.filter(it => it.beats_late == 0.0).map(it => it.column)
      == report.strikes.map(it => it.fall.column).sorted()
  }
}

test "cues change no water or sound" (holes: (Hole, Hole), pans: List<Pan>) {
  var cued = Attic(crowded_layout(holes, pans))
  var plain = Attic(crowded_layout(holes, pans.map(pan => Pan { ..pan, cue: none })))
  for _ in 0..40 {
    (report, plain_report) = (cued.play(), plain.play())
    expect report == plain_report
    expect sounds_of(report, cued, :major) == sounds_of(plain_report, plain, :major)
  }
}

// Its pans are small and its holes much alike, so equal amounts of water often move together.
fn layout_full_of_ties(edit dice: random.Rng) -> Layout {
  var layout = Layout()
  for column in 0..5 { layout.holes[column] = Hole { gap: 1 + dice.below(2) } }
  for _ in 0..14 {
    pan = pan_on(dice.below(4), dice.below(5), 4, pour: Pour.all[dice.below(3)])
    tipping_point = [25, 50, 100][dice.below(3)]
    layout.add_pan(Pan { ..pan, metal: Metal.all[dice.below(4)], tipping_point })
  }

  layout
}

// The same settings in the same places, but added in another order, and with other numbers.
fn rebuilt(layout: Layout, edit dice: random.Rng) -> Layout {
  var columns = layout.holes.keys(), pans = layout.pans.values(), other = Layout()
  var numbers = List.filled_by(36, i => i + 1)
  dice.shuffle(edit columns)
  dice.shuffle(edit pans)
  dice.shuffle(edit numbers)
  for column in columns { other.holes[column] = layout.holes[column] }
  for i, pan in pans { other.put_pan(numbers[i], pan) }
  other
}

// The order matters too, since in a crowded attic it decides which notes the speaker cuts short.
test "attics with the same settings in the same places make the same sounds, in order" (seed: u32) {
  var dice = random.new(seed)
  layout = layout_full_of_ties(edit dice)
  var attic = Attic(layout), other = Attic(rebuilt(layout, edit dice))
  for _ in 0..30 {
    (report, other_report) = (attic.play(), other.play())
    expect sounds_of(report, attic, :major) == sounds_of(other_report, other, :major)
  }
}

// Looks down each column in turn, from the left, for the first place that has the most drops.
fn first_largest(amounts: [(Int, Int, Int)]) -> (Int, Int, Int)? {
  most = try amounts.map(it => it.2).max()
  for column in 0..9 {
    for level in 0..=4 {
      if amounts.has((column, level, most)) { return (column, level, most) }
    }
  }

  none
}

test "each tie goes to the place that's furthest left, and then highest" (seed: u32) {
  var dice = random.new(seed)
  layout = rebuilt(layout_full_of_ties(edit dice), edit dice)
  var attic = Attic(layout)
  for _ in 0..30 {
    report = attic.play()
    sounds = sounds_of(report, attic, :major)
    splashes = report.strikes.map(it => it.fall).filter(it => it.source is not :roof)

    // A run ends on a softer note than a single ring, even if that's its only one.
    run = sounds.filter(it => it.voice is :ring(_, _) and it.loudness < 1.0)
    if first_largest(splashes.map(it => (it.column, it.level, it.drops)))
        is some((column, level, _)) {
      leader =
        layout.pans.values().first_where(it => it.spot.column == column and it.spot.shelf == level)
      expect not run.is_empty()
      expect run.all(
        it => it.column == column and it.voice is :ring(metal, _) and metal == leader?.metal
      )
      expect sounds.filter(it => it.voice is :swell(_)).map(it => it.column) == [column; 3]
    }

    spills = report.spills.map(it => (layout.pans[it.pan].spot, it.drops))
    sloshing = [
      first_largest(spills.map(((spot, drops)) => (spot.column, spot.shelf, drops))),
      first_largest(
        report.misses.filter(it => it.drops > 1).map(it => (it.column, it.level, it.drops))
      ),
    ]

    expect sounds.filter(it => it.voice is :slosh).map(it => it.column)
      == sloshing.filter_map(it => it?.0)
  }
}
