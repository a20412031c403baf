// The steps of Undo. A slider's step stays open, so that its next moves are undone with it, until
// another step begins or one is undone or redone.
import extra/undo
import ./layout { Column, Layout, PanNumber }
import ./piece { Piece }

// A setting that has a slider.
pub type Knob = tempo | gap(Column) | delay(Column) | size(PanNumber) | tipping_point(PanNumber)

// `id` is the piece's id in the studio.
pub data Version { piece: Piece, id: Int }

data OpenStep { knob: Knob, layout_before: Layout }

pub type History { steps: undo.History<Version>, open_step: OpenStep? = none }

pub fn History.new() -> History { History { steps: undo.History<Version>.new() } }

pub fn History.can_undo(self) -> Bool { @steps.can_undo() }
pub fn History.can_redo(self) -> Bool { @steps.can_redo() }

pub fn History.is_open_for(self, knob: Knob) -> Bool { @open_step?.knob == knob }

// The layout as it was when this slider's step began, if that's still open.
pub fn History.layout_before(self, knob: Knob) -> Layout? {
  if @is_open_for(knob) { @open_step?.layout_before } else { none }
}

// The new step is left open if it's a slider's.
pub fn History.begin_step(edit self, before: Version, knob: Knob? = none) {
  @steps.record(before)
  @open_step = knob.map(it => OpenStep { knob: it, layout_before: before.piece.layout })
}

// Returns the version to go back to, if there's a step to undo.
pub fn History.undo(edit self, take present: Version) -> Version? {
  var version = present
  if not @steps.undo(edit version) { return none }
  @open_step = none
  version
}

pub fn History.redo(edit self, take present: Version) -> Version? {
  var version = present
  if not @steps.redo(edit version) { return none }
  @open_step = none
  version
}
