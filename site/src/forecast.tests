import ./helpers { attic_after, cascade, crowded_layout }
import ./layout { Hole, Pan }

test "the forecast has the spills after this beat, up to and including its last" {
  expect Forecast(attic_after(8, cascade()), 16).spills == [
    ComingSpill { beat: 16, pan: 1, drops: 4 },
    ComingSpill { beat: 18, pan: 2, drops: 8 },
    ComingSpill { beat: 24, pan: 1, drops: 4 },
  ]
}

test "the forecast comes true" (holes: (Hole, Hole), pans: List<Pan>, start: u8) {
  var attic = attic_after(start, crowded_layout(holes, pans))
  forecast = Forecast(attic, 40)
  var spills = List<ComingSpill>()
  for ahead in 1..=40 {
    for spill in attic.advance().spills {
      spills.push(ComingSpill { beat: attic.beat, pan: spill.pan, drops: spill.drops })
    }

    for number, levels in forecast.water { expect levels[ahead] == attic.water_in(number) }
  }

  expect forecast.spills == spills
}
