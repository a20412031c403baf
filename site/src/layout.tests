import ./helpers { pan_on }

test "a hole drips steadily, after its delay" {
  hole = Hole { gap: 3, delay: 1 }
  expect List.filled_by(10, beat => beat).filter(beat => hole.drips_on(beat)) == [2, 5, 8]
}

test "a shorter gap shortens a delay that no longer fits" {
  expect Hole { gap: 8, delay: 6 }.with_gap(3) == Hole { gap: 3, delay: 2 }
  expect Hole { gap: 8, delay: 1 }.with_gap(3) == Hole { gap: 3, delay: 1 }
}

test "a tipping point is rounded up to a whole drop" {
  expect Pan { ..pan_on(0, 0, 10), tipping_point: 75 }.limit() == 8
  expect Pan { ..pan_on(0, 0, 4), tipping_point: 10 }.limit() == 1
  expect Pan { ..pan_on(0, 0, 64), tipping_point: 100 }.limit() == 64
}

test "a pan spills to its side, unless a wall is there" {
  expect pan_on(0, 3, 16, pour: :left).spill_column() == 2
  expect pan_on(0, 3, 16, pour: :right).spill_column() == 4
  expect pan_on(0, 0, 16, pour: :left).spill_column() == 0
  expect pan_on(0, 8, 16, pour: :right).spill_column() == 8
}

test "a spot takes one pan, and a removed pan's number is used again" {
  var layout = Layout()
  expect layout.add_pan(pan_on(0, 0, 16)) == 1
  expect layout.add_pan(pan_on(1, 0, 16)) == 2
  expect layout.add_pan(pan_on(1, 0, 16)) is none
  expect not layout.put_pan(1, pan_on(1, 0, 16))
  layout.remove_pan(1)
  expect layout.add_pan(pan_on(3, 8, 16)) == 1
}

test "there's a number for a pan on every spot" {
  var layout = Layout()
  for shelf in 0..shelf_count {
    for column in 0..column_count { layout.add_pan(pan_on(shelf, column, 16)) }
  }

  expect layout.pans.size == 36
}
