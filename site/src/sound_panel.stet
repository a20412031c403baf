import ./piece { fastest_tempo, slowest_tempo }
import ./pitch { Tuning }
import ./playback
import ./repeat_field { RepeatField }
import ./slider { Slider }
import ./studio

pub view SoundPanel() {
  <section class="panel" aria-label="Sound">
    <Slider
      label="Tempo"
      shown="{studio.tempo} bpm"
      low={slowest_tempo}
      high={fastest_tempo}
      amount={studio.tempo}
      on.slide={studio.set_tempo(value)}
    />
    <select aria-label="Tuning" value={studio.tuning} on.change={studio.set_tuning(value)}>
      for tuning in Tuning.all { <option value={tuning.name}>{tuning.label}</option> }
    </select>
    <RepeatField/>
    <Slider
      label="Volume"
      shown="{playback.volume}%"
      low={0}
      high={100}
      amount={playback.volume}
      on.slide={playback.set_volume(value)}
    />
    <Slider
      label="Rain"
      shown="{playback.rain}%"
      low={0}
      high={100}
      amount={playback.rain}
      on.slide={playback.set_rain(value)}
    />
  </section>
}
