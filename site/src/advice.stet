// Decides what the size advice will be, for the selected pan and the wanted beat.
import ./aim
import ./layout { PanNumber }
import ./studio
import ./suggestion { Suggestion, horizon, suggest_size, suggest_size_from_start, tips_from_start }

pub type Advice =
  | ask_for_beat
  | not_a_beat
  | never_comes(beat: Int)
  | too_far_off
  | played(beat: Int)
  | sizes(beat: Int, this_time: ThisTime, next_time: NextTime)

// What's said about this time round, which is the only one if there's no repeat.
pub type ThisTime =
  | offer(Suggestion, is_just_this_time: Bool)
  | no_size(offers_beats: Bool)
  | nothing

pub type NextTime = offer(Suggestion) | no_size | nothing

pub live current = decide()

live number: PanNumber? = if studio.selected is some(:pan(it)) { it } else { none }

// Each search is a live value of its own, so it's made only if the advice needs it. The first is
// made afresh on every beat, since the pan goes on filling. The others start dry, so they aren't.
live for_this_time = suggest_size(studio.attic, try @number, try aim.wanted_beat)
live for_next_time = suggest_size_from_start(studio.layout, try @number, try aim.wanted_beat)
live size = @for_this_time?.size

live works_next_time = (@number, @size, aim.wanted_beat) is (some(number), some(size), some(beat))
  and tips_from_start(studio.layout.with_size(number, size), number, beat)

fn decide() -> Advice {
  beat = aim.wanted_beat else return if aim.is_blank { :ask_for_beat } else { :not_a_beat }
  if beat < 1 { return :not_a_beat }
  if not studio.layout.reaches(beat) { return :never_comes(beat) }
  if beat > studio.attic.beat + horizon { return :too_far_off }

  has_passed = beat <= studio.attic.beat
  if studio.repeat is none {
    if has_passed { return :played(beat) }
    now = @for_this_time else return :sizes(beat, :no_size(offers_beats: true), :nothing)
    return :sizes(beat, :offer(now, is_just_this_time: false), :nothing)
  }

  if @for_this_time is some(now) and @works_next_time {
    return :sizes(beat, :offer(now, is_just_this_time: false), :nothing)
  }

  match (@for_this_time, @for_next_time) {
    (some(now), some(next)) => :sizes(beat, :offer(now, is_just_this_time: true), :offer(next))
    (some(now), none) => :sizes(beat, :offer(now, is_just_this_time: true), :no_size)
    (none, some(next)) if has_passed => :sizes(beat, :nothing, :offer(next))
    (none, some(next)) => :sizes(beat, :no_size(offers_beats: true), :offer(next))
    (none, none) => :sizes(beat, :no_size(offers_beats: not has_passed), :nothing)
  }
}
