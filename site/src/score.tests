import ./helpers { attic_after, cascade, layout_of, pan_on }
import ./layout { Hole, Layout }

fn voices_on(beat: Int, layout: Layout) -> List<Voice> {
  var attic = attic_after(beat - 1, layout)
  report = attic.advance()
  sounds_of(report, attic, :major).map(sound => sound.voice)
}

test "a drip over a stack of pans makes one sound, which is the top pan's" {
  iron = Pan { ..pan_on(1, 0, 16), metal: :iron }
  layout = layout_of([(0, Hole { gap: 16 })], [iron, pan_on(0, 0, 16)])
  expect voices_on(2, layout) == [:ring(:copper, 78.0)]
  expect voices_on(each(1, 3, 4, 5, 6), layout).is_empty()
}

test "a drip on the floor is silent" {
  expect voices_on(each(1..10), layout_of([(0, Hole { gap: 1 })], [])).is_empty()
}

test "the drip that tips a pan sounds its lowest note, and the next one is high again" {
  expect voices_on(6, cascade()) == [:ring(:copper, 76.0)]
  expect voices_on(8, cascade()) == [:ring(:copper, 74.0), :slosh]
  expect voices_on(10, cascade()).has(:ring(:copper, 81.0))
}

test "a splash plays a fill down to the lower pan's new note, and a chord on that note" {
  fill_to_e: List<Voice> = [:ring(:copper, 78.0), :ring(:copper, 76.0)]
  chord_on_e: List<Voice> = [:swell(52.0), :swell(59.0), :swell(69.0)]
  expect voices_on(10, cascade())[..5] == fill_to_e + chord_on_e
}

test "two splashes on one beat make one chord, and both pans ring" {
  hole = Hole { gap: 2 }
  iron = Pan { ..pan_on(1, 1, 9), metal: :iron }
  layout =
    layout_of([(0, hole), (1, hole)], [pan_on(0, 0, 4), pan_on(0, 1, 4), pan_on(1, 0, 9), iron])
  voices = voices_on(9, layout)
  expect voices.count(voice => voice is :swell(_)) == 3
  expect voices.any(voice => voice is :ring(:iron, _))
    and voices.any(voice => voice is :ring(:copper, _))
}
