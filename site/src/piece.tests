import ./attic { Attic }
import ./forecast { Forecast }
import ./suggestion { horizon }

test "every pan of every preset tips within the timeline's reach" {
  for preset in Preset.all {
    layout = preset.piece().layout
    forecast = Forecast(Attic(layout), horizon)
    for number, _ in layout.pans { expect not forecast.spills_of(number).is_empty() }
  }
}
