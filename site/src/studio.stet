// The piece that's being played, the water in its attic, and every way of changing them.
import extra/undo
import ./attic { Attic, Report }
import ./cues { pans_on_cue }
import ./forecast { skipped_ahead }
import ./layout { Column, Gap, Hole, PanNumber, Pan, Repeat }
import ./piece { Piece, Preset, Tempo }
import ./pitch { Tuning }
import ./places { Item, Place, add_item, has_item, item_at, move_item, remove_item }
import ./plan { Plan }

// A setting that has a slider. A run of changes to the same one is undone as one step.
pub type Knob = tempo | gap(Column) | delay(Column) | size(PanNumber) | tipping_point(PanNumber)

const first_piece = Preset.shower.piece()

fn first_attic() -> Attic { Attic(first_piece.layout) }

pub var attic = first_attic()
pub var tempo = first_piece.tempo
pub var tuning = first_piece.tuning

// The latest beat on which each pan was struck, and tipped. A new one starts its animation again.
pub var struck_on = Map<PanNumber, Int>()
pub var tipped_on = Map<PanNumber, Int>()

// Each piece that's opened gets a new id, which it keeps through changes, Undo and Redo. That tells
// a change to a piece from another one taking its place.
pub var piece_id = 0
var last_piece_id = 0

pub data Version { piece: Piece, id: Int }

pub var history = undo.History<Version>.new()
var last_knob: Knob? = none
var layout_before_step = first_piece.layout
var last_selected: Item? = none

pub live layout = @attic.layout
pub live repeat = @layout.repeat
pub live on_cue = pans_on_cue(@layout)
pub live piece = Piece { layout: @layout, tempo: @tempo, tuning: @tuning }
live version = Version { piece: @piece, id: @piece_id }

pub live selected: Item? = if @last_selected is some(item) and has_item(@layout, item) {
  item
} else {
  none
}

pub fn play() -> Report {
  report = @attic.play()
  if @attic.beat == 1 { still_the_pans() }
  for strike in report.strikes { @struck_on[strike.pan] = @attic.beat }
  for spill in report.spills { @tipped_on[spill.pan] = @attic.beat }
  report
}

// No pan acts out a beat that's skipped.
pub fn skip(beats: Size) { @attic = skipped_ahead(@attic, beats) }

pub fn start_over() {
  @attic = Attic(@layout)
  still_the_pans()
}

fn still_the_pans() {
  @struck_on = Map()
  @tipped_on = Map()
}

pub fn open(other: Piece) {
  if other != @piece {
    change_to(other)
    @piece_id = new_piece_id()
  }

  start_over()
  select(none)
}

// Takes up a piece that was saved, which isn't a change to undo.
pub fn restore(saved: Piece) {
  put_in_place(saved)
  @history.clear()
}

pub fn let_undo_return_to(saved: Piece) {
  @history.clear()
  @history.record(Version { piece: saved, id: new_piece_id() })
}

fn new_piece_id() -> Int {
  @last_piece_id += 1
  @last_piece_id
}

pub fn select(item: Item?) { @last_selected = item }

// Selects what's at this place, after adding a hole or a pan if it's empty.
pub fn choose(place: Place) {
  var changed = copy @piece
  select(item_at(@layout, place) else add_item(edit changed.layout, place))
  change_to(changed)
}

pub fn move(from: Place, to: Place) -> ignorable Bool {
  var changed = copy @piece
  moved = move_item(edit changed.layout, from, to) else return false
  change_to(changed)
  select(moved)
  true
}

pub fn remove(item: Item) {
  var changed = copy @piece
  remove_item(edit changed.layout, item)
  change_to(changed)
}

pub fn set_hole(column: Column, hole: Hole, knob: Knob) {
  var changed = copy @piece
  changed.layout.holes[column] = hole
  change_to(changed, knob: knob)
}

// A short gap pulls the start back. Within one step of Undo, a longer one lets it return.
pub fn set_gap(column: Column, gap: Gap) {
  before = if @last_knob == :gap(column) { @layout_before_step } else { @layout }
  set_hole(column, before.holes[column].with_gap(gap), :gap(column))
}

pub fn set_pan(number: PanNumber, pan: Pan, knob: Knob? = none) {
  var changed = copy @piece
  changed.layout.put_pan(number, pan)
  change_to(changed, knob: knob)
}

pub fn set_repeat(repeat: Repeat?) {
  var changed = copy @piece
  changed.layout.repeat = repeat
  change_to(changed)
}

// A plan holds only for the layout that it was found for.
pub fn use_plan(plan: Plan) {
  if plan.before == @layout { change_to(Piece { ..@piece, layout: plan.after }) }
}

pub fn set_tempo(tempo: Tempo) { change_to(Piece { ..@piece, tempo }, knob: :tempo) }
pub fn set_tuning(tuning: Tuning) { change_to(Piece { ..@piece, tuning }) }

pub fn undo_change() {
  var earlier = copy @version
  if @history.undo(edit earlier) { return_to(earlier) }
}

pub fn redo_change() {
  var later = copy @version
  if @history.redo(edit later) { return_to(later) }
}

fn return_to(other: Version) {
  put_in_place(other.piece)
  @piece_id = other.id
}

fn change_to(changed: Piece, knob: Knob? = none) {
  if changed == @piece { return }
  if knob is none or knob != @last_knob {
    @history.record(@version)
    @layout_before_step = @layout
  }

  put_in_place(changed)
  @last_knob = knob
}

fn put_in_place(other: Piece) {
  @attic.rearrange(other.layout)
  @tempo = other.tempo
  @tuning = other.tuning
  @last_knob = none

  // A new pan mustn't act out the last spill of an old one that had its number.
  @struck_on.retain((number, _) => other.layout.pans.has(number))
  @tipped_on.retain((number, _) => other.layout.pans.has(number))
}
