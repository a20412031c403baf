import ./attic { Attic }
import ./helpers { crowded_layout, layout_of, pan_on }
import ./layout { Hole }
import ./piece { Preset }

test "what's upstream is all whose water reaches the pan, and nothing that's only above it" {
  shower = Preset.shower.piece().layout
  expect pans_upstream(shower, 8) == [3, 4, 6] and holes_upstream(shower, 8) == [5, 7]
  expect pans_upstream(shower, 2).is_empty() and holes_upstream(shower, 2) == [3]

  sheltered = layout_of([(0, Hole {})], [pan_on(0, 0, 4, pour: :right), pan_on(1, 0, 4)])
  expect pans_upstream(sheltered, 2).is_empty() and holes_upstream(sheltered, 2).is_empty()
}

fn expect_same_spills(layout: Layout, beats: Size) {
  inflows = inflows_of(layout, beats)
  var attic = Attic(layout)
  for beat in 1..=beats {
    spills = attic.play().spills
    for number, pan in layout.pans {
      drops = spills.sum(spill => if spill.pan == number { spill.drops } else { 0 })
      departure = departure_for(pan, beat)
      expect spilled(inflows[number], pan.limit())[departure] == drops
      expect is_tipped_by(departure, inflows[number], pan.limit()) == (drops > 0)
    }
  }
}

test "flows have the same spills as the attic" (holes: (Hole, Hole), pans: List<Pan>) {
  expect_same_spills(crowded_layout(holes, pans), 60)
}

test "flows have the same spills as each ready-made attic, up to the latest cue" {
  for preset in Preset.all { expect_same_spills(preset.piece().layout, 512) }
}
