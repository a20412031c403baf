import icons { Icon }
import ./playback
import ./studio

pub view Transport() {
  <div class="row">
    <button class="primary play" on.click={playback.toggle()}>
      if playback.is_playing {
        <Icon name={icons.pause}/>
        "Pause"
      } else {
        <Icon name={icons.cloud_rain}/>
        "Let it rain"
      }
    </button>
    <button
      class="ghost icon"
      aria-label="Play one beat"
      data-tip="Play one beat"
      on.click={playback.step()}
    >
      <Icon name={icons.step_forward}/>
    </button>
    <button
      class="ghost icon"
      aria-label="Start over"
      data-tip="Start over with dry pans"
      on.click={playback.start_over()}
    >
      <Icon name={icons.rotate_ccw}/>
    </button>
    <span class="beat">"Beat {studio.attic.beat}"</span>
  </div>
}
