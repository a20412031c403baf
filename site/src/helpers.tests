import ./attic { Attic }
import ./layout { Column, Cue, Hole, Layout, Pan, PanNumber, PanSize, Pour, Repeat, Shelf, Spot }

// A copper pan that tips when it's full to the brim.
pub fn pan_on(shelf: Shelf, column: Column, size: PanSize, pour: Pour = :down) -> Pan {
  Pan { spot: Spot { shelf, column }, size, tipping_point: 100, pour }
}

// The pans are numbered from 1, in order.
pub fn layout_of(holes: [(Column, Hole)], pans: [Pan]) -> Layout {
  var layout = Layout()
  for (column, hole) in holes { layout.holes[column] = hole }
  for pan in pans { layout.add_pan(pan) }
  layout
}

// Like layout_of, but in the first two columns, so that generated pans pour into each other.
pub fn crowded_layout(holes: (Hole, Hole), pans: [Pan]) -> Layout {
  layout_of([(0, holes.0), (1, holes.1)], pans.map(pan => Pan {
    ..pan,
    spot: Spot { ..pan.spot, column: pan.spot.column % 2 },
  }))
}

// Drips leave on odd beats and reach pan 1 on even ones, so it tips on beats 8, 16, 24 and so on.
// Each spill takes two beats to reach pan 2, which tips at every second one: on 18, 34 and so on.
pub fn cascade() -> Layout {
  layout_of([(2, Hole { gap: 2 })], [pan_on(0, 2, 4, pour: :right), pan_on(2, 3, 6)])
}

pub fn with_cue(layout: Layout, number: PanNumber, cue: Cue) -> Layout {
  var cued = layout
  cued.put_pan(number, Pan { ..layout.pans[number], cue })
  cued
}

pub fn with_repeat(layout: Layout, repeat: Repeat?) -> Layout {
  var repeating = layout
  repeating.repeat = repeat
  repeating
}

pub fn attic_after(beats: Int, layout: Layout) -> Attic {
  var attic = Attic(layout)
  for _ in 0..beats { attic.play() }
  attic
}
