// Asks which beat a pan should tip on, and offers a size that does it.
import ./cues { cues_lost }
import ./layout { Cue, Pan, PanNumber, PanSize, latest_cue }
import ./studio
import ./suggestion {
  Advice, horizon, reachable_beats, suggest_size, suggest_size_from_start, tips_from_start,
}

// The beat stays when another pan is selected, so that several can be aimed at it.
var typed = ""
pub live wanted_beat = @typed.trim().to_int()

pub fn aim_at(number: PanNumber, beat: Int) {
  studio.select(:pan(number))
  @typed = "{beat}"
}

pub view Aim(number: PanNumber, pan: Pan) {
  <div class="aim" id="aim" tabindex="-1">
    <label>
      "Tip it on beat" <input inputmode="numeric" autocomplete="off" value={edit @typed}/>
    </label>
    <KeepAsCue key={@typed} number={number} pan={pan}/>
    <div class="advice" role="status">
      match @wanted_beat {
        none if @typed.is_blank() => <p>
          "Type a beat, or click one on the timeline, to find a size that tips then."
        </p>
        some(beat) if not studio.layout.reaches(beat) => <NeverComes beat={beat}/>
        some(beat) if beat > studio.attic.beat + horizon => <p>
          "That's too far off. Choose one of the next {horizon} beats."
        </p>
        some(beat) if 1 <= beat <= studio.attic.beat and studio.repeat is none => <p>
          "Beat {beat} has been played. Choose a later one, or start over."
        </p>
        some(beat) if beat >= 1 => <Suggestion number={number} pan={pan} beat={beat}/>
        else => <p>"A beat is a whole number, from 1 up."</p>
      }
    </div>
  </div>
}

pub view NeverComes(beat: Int) {
  if studio.repeat is some(last) {
    <p>"Beat {beat} never comes, since the piece repeats after beat {last}."</p>
  }
}

view KeepAsCue(number: PanNumber, pan: Pan) {
  var is_refused = false

  fn keep() {
    if @wanted_beat is some(beat) and Cue.of(beat) is some(cue) {
      studio.set_pan(number, Pan { ..pan, cue })
    } else {
      @is_refused = true
    }
  }

  <button class="keep small" on.click={keep()}>"Keep as a cue"</button>
  if @is_refused {
    <p class="danger" role="alert">
      "That wasn't kept. A cue is a whole number, from 1 to {latest_cue}."
    </p>
  }
}

// It's worked out afresh on every beat, since the pan goes on filling while the listener decides.
view Suggestion(number: PanNumber, pan: Pan, beat: Int) {
  live suggested = suggest_size(studio.attic, number, beat)
  live has_passed = beat <= studio.attic.beat
  live size = @suggested?.size
  live is_just_this_time = studio.repeat is not none
    and @size is some(size)
    and not tips_from_start(studio.layout.with_size(number, size), number, beat)

  fn accept() {
    if @size is some(size) { studio.set_pan(number, Pan { ..pan, size }) }
  }

  if @suggested is some(advice) {
    if advice.size == pan.size {
      <p class="success">"At this size, it will tip on beat {beat}."</p>
    } else {
      <p class="found">"At size {advice.size}, it would tip on beat {beat}."</p>
    }
    if @is_just_this_time { <p>"That's for this time round only."</p> }
    <Offer number={number} pan={pan} advice={advice} on.accept={accept()}/>
  } else if not @has_passed {
    <NoSize number={number} beat={beat}/>
  }
  if studio.repeat is not none and (@size is none or @is_just_this_time) {
    <NextTimeRound number={number} pan={pan} beat={beat}>
      if @has_passed {
        <p class="found">"Found no size that tips on beat {beat}."</p>
      } else if @is_just_this_time {
        <p class="found">"Found no size that tips on beat {beat} from next time round."</p>
      }
    </NextTimeRound>
  }
}

// `children` is what's shown if no size is found.
view NextTimeRound(number: PanNumber, pan: Pan, beat: Int, children: view()) {
  live suggested = suggest_size_from_start(studio.layout, number, beat)

  if @suggested is some(advice) {
    <p class="found">"From next time round, size {advice.size} would tip on beat {beat}."</p>
    <Offer
      number={number}
      pan={pan}
      advice={advice}
      on.accept={studio.set_pan(number, Pan { ..pan, size: advice.size })}
    />
  } else {
    children()
  }
}

// What else a size would do, and the button that uses it.
view Offer(number: PanNumber, pan: Pan, advice: Advice, on.accept) {
  <EarlierTips beats={advice.earlier_tips}/>
  if advice.size != pan.size {
    <LostCues number={number} size={advice.size}/>
    <button class="primary small" on.click={on.accept()}>"Use size {advice.size}"</button>
  }
}

view EarlierTips(beats: [Int]) {
  match beats {
    [] => {}
    [only] => <p>"It also tips once before then, on beat {only}."</p>
    [first, ..] => <p>"It also tips {beats.size} times before then, first on beat {first}."</p>
  }
}

view LostCues(number: PanNumber, size: PanSize) {
  live lost = cues_lost(studio.layout, studio.layout.with_size(number, size)).map(it => "{it}")

  match @lost {
    [] => {}
    [only] => <p class="danger">"That would miss the cue of pan {only}."</p>
    [.., last] => <p class="danger">
      "That would miss the cues of pans {@lost[..@lost.size - 1].join(", ")} and {last}."
    </p>
  }
}

view NoSize(number: PanNumber, beat: Int) {
  live reachable = reachable_beats(studio.attic, number, horizon)
  live nearest = [
    @reachable.last_where(it => it < beat),
    @reachable.first_where(it => it > beat),
  ].filter_map(it => it)

  <p class="found">"Found no size that tips on beat {beat}."</p>
  if @reachable.is_empty() {
    <p>
      "Too little water reaches this pan{if studio.repeat is none { "" } else { " before the repeat" }}."
    </p>
  }
  for other in @nearest {
    <button class="small" on.click={aim_at(number, other)}>"Try beat {other}"</button>
  }
}
