// The piece that's being played, and the water in its attic.
import ./attic { Attic, Report }
import ./piece { Preset, Tempo }
import ./pitch { Tuning }

const first_piece = Preset.shower.piece()

pub var attic = Attic(first_piece.layout)
pub var tempo = first_piece.tempo
pub var tuning = first_piece.tuning

pub live layout = @attic.layout

pub fn set_tempo(tempo: Tempo) { @tempo = tempo }
pub fn set_tuning(tuning: Tuning) { @tuning = tuning }

pub fn advance() -> Report { @attic.advance() }

pub fn dry_out() { @attic = Attic(@layout) }
