// The piece that's being played, and the water in its attic.
import ./attic { Attic, Report }
import ./layout { Column, Hole, Layout, Pan, PanNumber }
import ./places { Item, Place, add_item, item_at, move_item, remove_item }
import ./piece { Preset, Tempo }
import ./pitch { Tuning }

const first_piece = Preset.shower.piece()

pub var attic = Attic(first_piece.layout)
pub var tempo = first_piece.tempo
pub var tuning = first_piece.tuning
pub var selected: Item? = none

pub live layout = @attic.layout

pub fn set_tempo(tempo: Tempo) { @tempo = tempo }
pub fn set_tuning(tuning: Tuning) { @tuning = tuning }

pub fn advance() -> Report { @attic.advance() }

pub fn dry_out() { @attic = Attic(@layout) }

pub fn select(item: Item?) { @selected = item }

// Selects what's at this place, after adding a hole or a pan if it's empty.
pub fn choose(place: Place) {
  var changed = copy @layout
  @selected = item_at(changed, place) else add_item(edit changed, place)
  arrange(changed)
}

pub fn move(from: Place, to: Place) -> ignorable Bool {
  var changed = copy @layout
  moved = move_item(edit changed, from, to) else return false
  arrange(changed)
  @selected = moved
  true
}

pub fn remove(item: Item) {
  var changed = copy @layout
  remove_item(edit changed, item)
  arrange(changed)
  if @selected == item { @selected = none }
}

pub fn set_hole(column: Column, hole: Hole) {
  var changed = copy @layout
  changed.holes[column] = hole
  arrange(changed)
}

pub fn set_pan(number: PanNumber, pan: Pan) {
  var changed = copy @layout
  changed.put_pan(number, pan)
  arrange(changed)
}

fn arrange(changed: Layout) { @attic.rearrange(changed) }
