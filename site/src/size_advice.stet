// Offers a size at which a pan would tip on the wanted beat. `advice_for` decides what the advice
// will be, and the views only put it into words.
import ./cues { cues_lost }
import ./layout { Pan, PanNumber, PanSize }
import ./never_comes { NeverComes }
import ./studio
import ./suggestion {
  Suggestion, horizon, reachable_beats, suggest_size, suggest_size_from_start, tips_from_start,
}

type Advice =
  | ask_for_beat
  | not_a_beat
  | never_comes(beat: Int)
  | too_far_off
  | played(beat: Int)
  | sizes(beat: Int, this_time: ThisTime, next_time: NextTime)

// What's said about this time round, which is the only one if there's no repeat.
type ThisTime = offer(Suggestion, is_just_this_time: Bool) | no_size(offers_beats: Bool) | nothing

type NextTime = offer(Suggestion) | no_size | nothing

// `wanted` is none if what's typed is blank, or isn't a number.
pub view SizeAdvice(number: PanNumber, pan: Pan, wanted: Int?, is_blank: Bool, on.try_beat: Int) {
  // Each search is a live value of its own, so it's made only if the advice needs it. The first is
  // made afresh on every beat, since the pan goes on filling. The others start dry, so they aren't.
  live for_this_time = suggest_size(studio.attic, number, try wanted)
  live for_next_time = suggest_size_from_start(studio.layout, number, try wanted)
  live size = @for_this_time?.size
  live works_next_time = wanted is some(beat)
    and @size is some(size)
    and tips_from_start(studio.layout.with_size(number, size), number, beat)

  live advice = advice_for(wanted)

  fn advice_for(typed: Int?) -> Advice {
    beat = typed else return if is_blank { :ask_for_beat } else { :not_a_beat }
    if beat < 1 { return :not_a_beat }
    if not studio.layout.reaches(beat) { return :never_comes(beat) }
    if beat > studio.attic.beat + horizon { return :too_far_off }

    has_passed = beat <= studio.attic.beat
    if studio.repeat is none {
      if has_passed { return :played(beat) }
      now = @for_this_time else return :sizes(beat, :no_size(offers_beats: true), :nothing)
      return :sizes(beat, :offer(now, is_just_this_time: false), :nothing)
    }

    if @for_this_time is some(now) and @works_next_time {
      return :sizes(beat, :offer(now, is_just_this_time: false), :nothing)
    }

    match (@for_this_time, @for_next_time) {
      (some(now), some(next)) => :sizes(beat, :offer(now, is_just_this_time: true), :offer(next))
      (some(now), none) => :sizes(beat, :offer(now, is_just_this_time: true), :no_size)
      (none, some(next)) if has_passed => :sizes(beat, :nothing, :offer(next))
      (none, some(next)) => :sizes(beat, :no_size(offers_beats: true), :offer(next))
      (none, none) => :sizes(beat, :no_size(offers_beats: not has_passed), :nothing)
    }
  }

  <div class="advice" role="status">
    match @advice {
      :ask_for_beat => <p>
        "Type a beat, or click one on the timeline, to find a size that tips then."
      </p>
      :not_a_beat => <p>"A beat is a whole number, from 1 up."</p>
      :never_comes(beat) => <NeverComes beat={beat}/>
      :too_far_off => <p>"That's too far off. Choose one of the next {horizon} beats."</p>
      :played(beat) => <p>"Beat {beat} has been played. Choose a later one, or start over."</p>
      :sizes(beat, this_time, next_time) => {
        match this_time {
          :offer(suggestion, is_just_this_time) => {
            if suggestion.size == pan.size {
              <p class="success">"At this size, it will tip on beat {beat}."</p>
            } else {
              <p class="found">"At size {suggestion.size}, it would tip on beat {beat}."</p>
            }
            if is_just_this_time { <p>"That's for this time round only."</p> }
            <Offer number={number} pan={pan} suggestion={suggestion}/>
          }
          :no_size(offers_beats) => {
            <NoSize when="on beat {beat}"/>
            if offers_beats {
              <NearbyBeats number={number} beat={beat} on.choose={on.try_beat(value)}/>
            }
          }
          :nothing => {}
        }
        match next_time {
          :offer(suggestion) => {
            <p class="found">
              "From next time round, size {suggestion.size} would tip on beat {beat}."
            </p>
            <Offer number={number} pan={pan} suggestion={suggestion}/>
          }
          :no_size => <NoSize when="on beat {beat} from next time round"/>
          :nothing => {}
        }
      }
    }
  </div>
}

view NoSize(when: Str) {
  <p class="found">"Found no size that tips {when}."</p>
}

// What else a size would do, and the button that uses it.
view Offer(number: PanNumber, pan: Pan, suggestion: Suggestion) {
  size = suggestion.size

  <EarlierTips beats={suggestion.earlier_tips}/>
  if size != pan.size {
    <LostCues number={number} size={size}/>
    <button class="primary small" on.click={studio.set_pan(number, Pan { ..pan, size })}>
      "Use size {size}"
    </button>
  }
}

view EarlierTips(beats: [Int]) {
  match beats {
    [] => {}
    [only] => <p>"It also tips once before then, on beat {only}."</p>
    [first, ..] => <p>"It also tips {beats.size} times before then, first on beat {first}."</p>
  }
}

view LostCues(number: PanNumber, size: PanSize) {
  live lost = cues_lost(studio.layout, studio.layout.with_size(number, size)).map(it => "{it}")

  match @lost {
    [] => {}
    [only] => <p class="danger">"That would miss the cue of pan {only}."</p>
    [.., last] => <p class="danger">
      "That would miss the cues of pans {@lost[..@lost.size - 1].join(", ")} and {last}."
    </p>
  }
}

// The beats on either side that some size can reach this time round.
view NearbyBeats(number: PanNumber, beat: Int, on.choose: Int) {
  live reachable = reachable_beats(studio.attic, number, horizon)
  live nearest = [
    @reachable.last_where(it => it < beat),
    @reachable.first_where(it => it > beat),
  ].filter_map(it => it)

  if @reachable.is_empty() {
    <p>
      "Too little water reaches this pan{if studio.repeat is none { "" } else { " before the repeat" }}."
    </p>
  }
  for other in @nearest {
    <button class="small" on.click={on.choose(other)}>"Try beat {other}"</button>
  }
}
