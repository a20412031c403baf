// A pan's cue, in its settings.
import icons { Icon }
import ./layout { Cue, Pan, PanNumber, latest_cue }
import ./never_comes { NeverComes }
import ./plan_offer { PlanOffer }
import ./playback
import ./studio

pub view KeepAsCue(number: PanNumber, pan: Pan, wanted: Int?) {
  var is_refused = false

  fn keep() {
    if wanted is some(beat) and Cue.of(beat) is some(cue) {
      studio.set_pan(number, Pan { ..pan, cue })
    } else {
      @is_refused = true
    }
  }

  <button class="keep small" on.click={keep()}>"Keep as a cue"</button>
  if @is_refused {
    <p class="danger" role="alert">
      "That wasn't kept. A cue is a whole number, from 1 to {latest_cue}."
    </p>
  }
}

pub view CuePanel(number: PanNumber, pan: Pan) {
  <div class="cue" role="group" aria-label="Cue" tabindex="-1">
    <header>
      <p role="status">
        if pan.cue is some(cue) { <CueStatus number={number} cue={cue}/> } else { "No cue" }
      </p>
      if pan.cue is some(cue) {
        if studio.layout.reaches(cue) {
          <button class="small" on.click={playback.hear(cue)}>"Hear it"</button>
        }
        <button
          class="ghost small icon"
          aria-label="Remove the cue"
          data-tip="Remove the cue"
          on.click={studio.set_pan(number, Pan { ..pan, cue: none })}
        >
          <Icon name={icons.trash_2}/>
        </button>
      }
    </header>
    if pan.cue is some(cue) and not studio.on_cue.has(number) {
      if studio.layout.reaches(cue) {
        <PlanOffer number={number} cue={cue}/>
      } else {
        <NeverComes beat={cue}/>
      }
    }
    <small>
      "A cue is met if the pan, with the present settings, would tip on that beat after Start over. "
      "The present beat and water don't matter."
    </small>
  </div>
}

pub view CueStatus(number: PanNumber, cue: Cue) {
  live is_met = studio.on_cue.has(number)

  <span class="cue-status" class.success={@is_met} class.danger={not @is_met}>
    "Cue {cue}: {if @is_met { "met" } else { "missed" }}"
  </span>
}
