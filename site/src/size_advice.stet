// Puts the size advice into words and buttons. What it will be is decided in advice.stet.
import ./advice
import ./aim { aim_at }
import ./cues { cues_lost }
import ./layout { Pan, PanNumber, PanSize }
import ./never_comes { NeverComes }
import ./studio
import ./suggestion { Suggestion, horizon, reachable_beats }

pub view SizeAdvice(number: PanNumber, pan: Pan) {
  <div class="advice" role="status">
    match advice.current {
      :ask_for_beat => <p>
        "Type a beat, or click one on the timeline, to find a size that tips then."
      </p>
      :not_a_beat => <p>"A beat is a whole number, from 1 up."</p>
      :never_comes(beat) => <NeverComes beat={beat}/>
      :too_far_off => <p>"That's too far off. Choose one of the next {horizon} beats."</p>
      :played(beat) => <p>"Beat {beat} has been played. Choose a later one, or start over."</p>
      :sizes(beat, this_time, next_time) => {
        match this_time {
          :offer(suggestion, is_just_this_time) => {
            if suggestion.size == pan.size {
              <p class="success">"At this size, it will tip on beat {beat}."</p>
            } else {
              <p class="found">"At size {suggestion.size}, it would tip on beat {beat}."</p>
            }
            if is_just_this_time { <p>"That's for this time round only."</p> }
            <Offer number={number} pan={pan} suggestion={suggestion}/>
          }
          :no_size(offers_beats) => {
            <NoSize when="on beat {beat}"/>
            if offers_beats { <NearbyBeats number={number} beat={beat}/> }
          }
          :nothing => {}
        }
        match next_time {
          :offer(suggestion) => {
            <p class="found">
              "From next time round, size {suggestion.size} would tip on beat {beat}."
            </p>
            <Offer number={number} pan={pan} suggestion={suggestion}/>
          }
          :no_size => <NoSize when="on beat {beat} from next time round"/>
          :nothing => {}
        }
      }
    }
  </div>
}

view NoSize(when: Str) {
  <p class="found">"Found no size that tips {when}."</p>
}

// What else a size would do, and the button that uses it.
view Offer(number: PanNumber, pan: Pan, suggestion: Suggestion) {
  size = suggestion.size

  <EarlierTips beats={suggestion.earlier_tips}/>
  if size != pan.size {
    <LostCues number={number} size={size}/>
    <button class="primary small" on.click={studio.set_pan(number, Pan { ..pan, size })}>
      "Use size {size}"
    </button>
  }
}

view EarlierTips(beats: [Int]) {
  match beats {
    [] => {}
    [only] => <p>"It also tips once before then, on beat {only}."</p>
    [first, ..] => <p>"It also tips {beats.size} times before then, first on beat {first}."</p>
  }
}

view LostCues(number: PanNumber, size: PanSize) {
  live lost = cues_lost(studio.layout, studio.layout.with_size(number, size)).map(it => "{it}")

  match @lost {
    [] => {}
    [only] => <p class="danger">"That would miss the cue of pan {only}."</p>
    [.., last] => <p class="danger">
      "That would miss the cues of pans {@lost[..@lost.size - 1].join(", ")} and {last}."
    </p>
  }
}

// The beats on either side that some size can reach this time round.
view NearbyBeats(number: PanNumber, beat: Int) {
  live reachable = reachable_beats(studio.attic, number, horizon)
  live nearest = [
    @reachable.last_where(it => it < beat),
    @reachable.first_where(it => it > beat),
  ].filter_map(it => it)

  if @reachable.is_empty() {
    <p>
      "Too little water reaches this pan{if studio.repeat is none { "" } else { " before the repeat" }}."
    </p>
  }
  for other in @nearest {
    <button class="small" on.click={aim_at(number, other)}>"Try beat {other}"</button>
  }
}
