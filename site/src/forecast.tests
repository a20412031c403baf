import ./helpers { attic_after, cascade, crowded_layout, with_repeat }
import ./layout { Hole, Pan, Repeat }

test "the forecast has the spills after this beat, up to and including its last" {
  expect Forecast(attic_after(8, cascade()), 16).spills == [
    ComingSpill { ahead: 8, beat: 16, pan: 1, drops: 4 },
    ComingSpill { ahead: 10, beat: 18, pan: 2, drops: 8 },
    ComingSpill { ahead: 16, beat: 24, pan: 1, drops: 4 },
  ]
}

test "the forecast goes round with the attic" {
  expect Forecast(attic_after(8, with_repeat(cascade(), 17)), 25).spills == [
    ComingSpill { ahead: 8, beat: 16, pan: 1, drops: 4 },
    ComingSpill { ahead: 17, beat: 8, pan: 1, drops: 4 },
    ComingSpill { ahead: 25, beat: 16, pan: 1, drops: 4 },
  ]
}

test "the forecast comes true" (holes: (Hole, Hole), pans: List<Pan>, start: u8, repeat: Repeat?) {
  var attic = attic_after(start, crowded_layout(holes, pans))
  attic.rearrange(with_repeat(attic.layout, repeat))
  forecast = Forecast(attic, 40)
  var spills = List<ComingSpill>()
  for ahead in 1..=40 {
    for spill in attic.play().spills {
      spills.push(ComingSpill { ahead, beat: attic.beat, pan: spill.pan, drops: spill.drops })
    }

    for number, levels in forecast.water { expect levels[ahead] == attic.water_in(number) }
  }

  expect forecast.spills == spills
}
