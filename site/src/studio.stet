// The piece that's being played, the water in its attic, and every way of changing them.
import ./attic { Attic, Report }
import ./cues { pans_on_cue }
import ./forecast { skipped_ahead }
import ./history { History, Knob, Version }
import ./layout { Column, Gap, Hole, Layout, Pan, PanNumber, Repeat }
import ./piece { Piece, Preset, Tempo }
import ./pitch { Tuning }
import ./places { Item, Place, add_item, can_move, has_item, item_at, move_item, remove_item }
import ./plan { Plan }

const first_piece = Preset.shower.piece()

fn first_attic() -> Attic { Attic(first_piece.layout) }

pub var attic = first_attic()
pub var tempo = first_piece.tempo
pub var tuning = first_piece.tuning

// The latest beat on which each pan was struck, and tipped. A new one starts its animation again.
pub var struck_on = Map<PanNumber, Int>()
pub var tipped_on = Map<PanNumber, Int>()

// Each piece that's opened gets a new id, which it keeps through changes, Undo and Redo. That tells
// a change to a piece from another one taking its place.
pub var piece_id = 0
var last_piece_id = 0

pub var history = History()
var last_selected: Item? = none

pub live layout = @attic.layout
pub live repeat = @layout.repeat
pub live on_cue = pans_on_cue(@layout)
pub live piece = Piece { layout: @layout, tempo: @tempo, tuning: @tuning }
live version = Version { piece: @piece, id: @piece_id }

pub live selected: Item? = if @last_selected is some(item) and has_item(@layout, item) {
  item
} else {
  none
}

pub fn play() -> Report {
  report = @attic.play()
  if @attic.beat == 1 { still_the_pans() }
  for strike in report.strikes { @struck_on[strike.pan] = @attic.beat }
  for spill in report.spills { @tipped_on[spill.pan] = @attic.beat }
  report
}

// No pan acts out a beat that's skipped.
pub fn skip(beats: Size) { @attic = skipped_ahead(@attic, beats) }

pub fn start_over() {
  @attic = Attic(@layout)
  still_the_pans()
}

fn still_the_pans() {
  @struck_on = Map()
  @tipped_on = Map()
}

pub fn open(other: Piece) {
  if other != @piece {
    change_to(other)
    @piece_id = new_piece_id()
  }

  start_over()
  select(none)
}

// Takes up a piece that was saved, which isn't a change to undo.
pub fn restore(saved: Piece) {
  put_in_place(saved)
  @history = History()
}

pub fn let_undo_return_to(saved: Piece) {
  @history = History()
  @history.begin_step(Version { piece: saved, id: new_piece_id() })
}

fn new_piece_id() -> Int {
  @last_piece_id += 1
  @last_piece_id
}

pub fn select(item: Item?) { @last_selected = item }

// Selects what's at this place, after adding a hole or a pan if it's empty.
pub fn choose(place: Place) {
  if item_at(@layout, place) is none { change_layout(it => _ = add_item(edit it, place)) }
  select(item_at(@layout, place))
}

pub fn move(from: Place, to: Place) {
  if not can_move(@layout, from, to) { return }
  change_layout(it => _ = move_item(edit it, from, to))
  select(item_at(@layout, to))
}

pub fn remove(item: Item) { change_layout(it => remove_item(edit it, item)) }

pub fn set_hole(column: Column, hole: Hole, knob: Knob) {
  change_layout(it => it.holes[column] = hole, knob: knob)
}

// A short gap pulls the start back. Within one step of Undo, a longer one lets it return.
pub fn set_gap(column: Column, gap: Gap) {
  before = @history.layout_before(:gap(column)) else @layout
  set_hole(column, before.holes[column].with_gap(gap), :gap(column))
}

pub fn set_pan(number: PanNumber, pan: Pan, knob: Knob? = none) {
  change_layout(it => it.put_pan(number, pan), knob: knob)
}

pub fn set_repeat(repeat: Repeat?) { change_layout(it => it.repeat = repeat) }

// A plan holds only for the layout that it was found for.
pub fn use_plan(plan: Plan) {
  if plan.before == @layout { change_to(Piece { ..@piece, layout: plan.after }) }
}

pub fn set_tempo(tempo: Tempo) { change_to(Piece { ..@piece, tempo }, knob: :tempo) }
pub fn set_tuning(tuning: Tuning) { change_to(Piece { ..@piece, tuning }) }

pub fn undo_change() {
  if @history.undo(@version) is some(earlier) { return_to(earlier) }
}

pub fn redo_change() {
  if @history.redo(@version) is some(later) { return_to(later) }
}

fn return_to(other: Version) {
  put_in_place(other.piece)
  @piece_id = other.id
}

fn change_layout(change: fn(edit Layout), knob: Knob? = none) {
  var changed = copy @piece
  change(edit changed.layout)
  change_to(changed, knob: knob)
}

fn change_to(changed: Piece, knob: Knob? = none) {
  if changed == @piece { return }
  joins_open_step = knob is some(slider) and @history.is_open_for(slider)
  if not joins_open_step { @history.begin_step(@version, knob: knob) }
  put_in_place(changed)
}

fn put_in_place(other: Piece) {
  @attic.rearrange(other.layout)
  @tempo = other.tempo
  @tuning = other.tuning

  // A new pan mustn't act out the last spill of an old one that had its number.
  @struck_on.retain((number, _) => other.layout.pans.has(number))
  @tipped_on.retain((number, _) => other.layout.pans.has(number))
}
