import ./helpers { layout_of, with_repeat }

test "a piece reads back" (
  holes: List<(Column, Hole)>,
  pans: List<Pan>,
  tempo: Tempo,
  tuning: Tuning,
  repeat: Repeat?,
) {
  piece = Piece { layout: with_repeat(layout_of(holes, pans), repeat), tempo, tuning }
  expect decode(encode(piece)) == piece
}

test "a link that has been sent goes on meaning the same" {
  pan = Pan {
    spot: Spot { shelf: 2, column: 5 },
    metal: :tin,
    size: 24,
    tipping_point: 50,
    pour: :left,
  }

  layout = layout_of([(5, Hole { gap: 4, delay: 3 })], [pan])
  expect decode("90-minor-h5.4.3-p1.2.5.tin.24.50.left")
    == Piece { layout, tempo: 90, tuning: :minor }
  expect decode("90-minor-p1.2.5.tin.24.50.left.512")?.layout
    == layout_of([], [Pan { ..pan, cue: 512 }])
  expect decode("90-minor-h5.4.3-p1.2.5.tin.24.50.left-r64")?.layout == with_repeat(layout, 64)
}

test "a damaged code is refused" {
  code = each(
    "",
    "90",
    "0-minor",
    "90-polka",
    "90-minor-",
    "90-minor-h9.4.0",
    "90-minor-h1.4.4",
    "90-minor-h1.0.0",
    "90-minor-h1.4.0-h1.2.0",
    "90-minor-p1.2.5.tin.24.50",
    "90-minor-p1.4.5.tin.24.50.left",
    "90-minor-p1.2.5.tin.65.50.left",
    "90-minor-p1.2.5.tin.24.50.left.",
    "90-minor-p1.2.5.tin.24.50.left.0",
    "90-minor-p1.2.5.tin.24.50.left.513",
    "90-minor-p1.2.5.tin.24.50.left.96.97",
    "90-minor-p1.2.5.tin.24.50.left-p2.2.5.tin.24.50.left",
    "90-minor-p1.2.5.tin.24.50.left-p1.3.5.tin.24.50.left",
    "90-minor-r",
    "90-minor-r7",
    "90-minor-r513",
    "90-minor-r12.5",
    "90-minor-r64-r64",
  )

  expect decode(code) is none
}
