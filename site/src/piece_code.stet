// A piece as a short text, for links and for the browser's storage. The tempo and the tuning come
// first, and then each hole and pan, as in "168-major-h1.4.0-p1.0.1.copper.24.50.right". A pan
// that has a cue ends with it, as in ".right.96". A repeat comes last, as in "-r64".
import ./layout {
  Column, Cue, Delay, Gap, Hole, Layout, Metal, Pan, PanNumber, PanSize, Pour, Repeat, Shelf, Spot,
  TippingPoint,
}
import ./piece { Piece, Tempo }
import ./pitch { Tuning }

pub fn encode(piece: Piece) -> Text {
  var code = "{piece.tempo}-{piece.tuning.name}"
  for column, hole in piece.layout.holes { code.add("-h{column}.{hole.gap}.{hole.delay}") }
  for number, pan in piece.layout.pans {
    code.add("-p{number}.{pan.spot.shelf}.{pan.spot.column}")
    code.add(".{pan.metal.name}.{pan.size}.{pan.tipping_point}.{pan.pour.name}")
    if pan.cue is some(cue) { code.add(".{cue}") }
  }

  if piece.layout.repeat is some(repeat) { code.add("-r{repeat}") }
  code
}

// Returns none unless all of the code makes sense.
pub fn decode(code: Str) -> Piece? {
  parts = code.split('-').list()
  [tempo, tuning, ..] = parts else return none
  var layout = Layout()
  for part in parts[2..] {
    if part.strip_prefix("h") is some(fields) {
      (column, hole) = try decode_hole(fields)
      if layout.holes.has(column) { return none }
      layout.holes[column] = hole
    } else if part.strip_prefix("r") is some(beat) {
      if layout.repeat is not none { return none }
      layout.repeat = try Repeat.of(try beat.to_int())
    } else {
      (number, pan) = try decode_pan(try part.strip_prefix("p"))
      if layout.pans.has(number) or not layout.put_pan(number, pan) { return none }
    }
  }

  Piece { layout, tempo: try Tempo.of(try tempo.to_int()), tuning: try Tuning.from_name(tuning) }
}

fn decode_hole(fields: Str) -> (Column, Hole)? {
  [some(column), some(gap), some(delay)] =
    fields.split('.').list().map(it => it.to_int()) else return none
  if delay >= gap { return none }
  (try Column.of(column), Hole { gap: try Gap.of(gap), delay: try Delay.of(delay) })
}

fn decode_pan(fields: Str) -> (PanNumber, Pan)? {
  parts = fields.split('.').list()
  [number, shelf, column, metal, size, tipping_point, pour, ..] = parts else return none
  cue: Cue? = match parts[7..] {
    [] => none
    [beat] => try Cue.of(try beat.to_int())
    else => return none
  }

  pan = Pan {
    spot: Spot {
      shelf: try Shelf.of(try shelf.to_int()),
      column: try Column.of(try column.to_int()),
    },
    metal: try Metal.from_name(metal),
    size: try PanSize.of(try size.to_int()),
    tipping_point: try TippingPoint.of(try tipping_point.to_int()),
    pour: try Pour.from_name(pour),
    cue,
  }

  (try PanNumber.of(try number.to_int()), pan)
}
