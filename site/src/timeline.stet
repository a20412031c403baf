// The coming beats, with a lane for each pan that shows its water rising and each spill.
import icons { Icon }
import ./aim
import ./cue_panel { CueStatus }
import ./forecast { ComingSpill, Forecast }
import ./layout { Pan, PanNumber }
import ./studio
import ./suggestion { horizon, reachable_beats }

const spans = [64, 128, 256, horizon]
const marks_on_ruler = 8
const lane_height = 20
const spill_y = 5
const notch_y = 15

// A click this near to a beat that some size can reach is taken to mean that beat.
const snap_pixels = 12.0

// How many beats are in view.
var span = 128

live first_beat = first_in_view(studio.attic.beat, studio.repeat, @span)
live last_beat = @first_beat + @span

// The last beat in view that will be played before the attic goes round.
live last_to_play = min(max(studio.repeat else @last_beat, studio.attic.beat), @last_beat)
live coming = Forecast(studio.attic, horizon)

live has_idle_lane =
  studio.layout.pans.any((number, _) => not @coming.spills.any(it => it.pan == number))

live has_cues = studio.layout.pans.any((_, pan) => pan.cue is not none)

// The view turns over a quarter at a time, so that spills hold still while the playhead moves. It
// stops turning once the repeat is in sight.
fn first_in_view(beat: Int, repeat: Int?, span: Int) -> Int {
  quarter = span / 4
  turns = beat / quarter
  last = repeat else return turns * quarter
  min(turns, max(max(last, beat) - span, 0).ceil_div(quarter)) * quarter
}

pub view Timeline() {
  <section class="panel timeline" class.cued={@has_cues} aria-label="Coming spills">
    <header>
      <h2>"Coming spills"</h2>
      <p>"Each dot is a spill. Click a lane where you'd like one."</p>
      <select aria-label="Beats in view" value={edit @span}>
        for choice in spans { <option value="{choice}">"{choice} beats"</option> }
      </select>
    </header>
    if studio.layout.pans.size == 0 {
      <p class="nothing">
        if studio.layout.holes.size == 0 {
          "Nothing will spill yet. Poke a hole in the roof, and put a pan under it."
        } else {
          "Nothing will spill yet. Put a pan under the drips."
        }
      </p>
    } else {
      <Ruler/>
      for number in studio.layout.pans.keys().sorted() {
        pan = studio.layout.pans.get(number) else continue
        <Lane number={number} pan={pan}/>
      }
      if studio.repeat is some(last) {
        <p class="reach">
          "After beat {last} comes beat 1. Dots behind the playhead are for next time round."
        </p>
      }
      if @has_idle_lane {
        <p class="reach">
          "“Not soon” means no spill was found. The page looked only {horizon} beats ahead."
        </p>
      }
    }
  </section>
}

view Ruler() {
  <div class="ruler" aria-hidden="true">
    <span>"Beat"</span>
    <div class="marks">
      for mark in 0..marks_on_ruler { <span>{@first_beat + mark * @span / marks_on_ruler}</span> }
    </div>
    <span class="next">"Next"</span>
  </div>
}

view Lane(number: PanNumber, pan: Pan) {
  live spills = @coming.spills_of(number)

  // Looking once round shows each beat as it will next be played.
  live spill_beats =
    @spills.filter(spill => spill.ahead <= (studio.repeat else horizon)).map(spill => spill.beat)
  live is_selected = studio.selected == :pan(number)

  <div class="lane {pan.metal.name}" class.selected={@is_selected} data-lane={number}>
    <button class="plain" aria-label="Select pan {number}" on.click={studio.select(:pan(number))}>
      <span class="tag">{number}</span>
      <span class="metal">{pan.metal.label}</span>
    </button>
    <Track number={number} pan={pan} spill_beats={@spill_beats} is_selected={@is_selected}/>
    <span class="next">
      if @spills.first() is some(spill) { <NextSpill spill={spill}/> } else { "not soon" }
    </span>
    if pan.cue is some(cue) { <CueStatus number={number} cue={cue}/> }
  </div>
}

view NextSpill(spill: ComingSpill) {
  if spill.beat != studio.attic.beat + spill.ahead {
    <Icon name={icons.repeat}/>
    <span class="sr-only">"next time round, "</span>
  }
  "beat {spill.beat}"
}

// The drawing's x is the beat's own number. With the keys, a beat is typed in the pan's settings.
view Track(number: PanNumber, pan: Pan, spill_beats: [Int], is_selected: Bool) {
  var pointed_at: Int? = none
  live reachable = reachable_beats(studio.attic, number, @last_beat - studio.attic.beat)

  <div
    class="track"
    role="presentation"
    on.pointermove={@pointed_at = beat_under(event, @reachable)}
    on.pointerleave={@pointed_at = none}
    on.click={
      aim.aim_at(number, beat_under(event, @reachable))
      Window.scroll_into_view("aim")
    }
  >
    <svg
      viewBox="{@first_beat} 0 {@span} {lane_height}"
      preserveAspectRatio="none"
      aria-hidden="true"
    >
      if studio.repeat is some(last) and last < @last_beat {
        <path
          class="unplayed"
          d="M{max(last, @first_beat)} 0H{@last_beat}V{lane_height}H{max(last, @first_beat)}"
        />
      }
      <path class="level" d={water_outline(number, pan)}/>
      if is_selected or @pointed_at is not none {
        <path class="reachable" d={uprights(@reachable, notch_y, lane_height)}/>
      }
      if aim.wanted_beat is some(beat) {
        <path class="wanted" d={uprights([beat], 0, lane_height)}/>
      }
      if pan.cue is some(cue) {
        <path
          class="cue-mark"
          class.met={studio.on_cue.has(number)}
          d={uprights([cue], 0, lane_height)}
        />
      }
      <path class="playhead" d={uprights([studio.attic.beat], 0, lane_height)}/>
      <path class="spills" d={uprights(spill_beats, spill_y, spill_y)}/>
    </svg>
    if @pointed_at is some(beat) {
      <span class="pointer" style.left="{100.0 * F64(beat - @first_beat) / F64(@span)}%">
        {beat}
      </span>
    }
  </div>
}

fn beat_under(event: PointerEvent, reachable: [Int]) -> Int {
  beats_per_pixel = F64(@span) / event.width
  exact = F64(@first_beat) + event.x * beats_per_pixel
  rounded = exact.round().to_int_clamped(@first_beat, @last_beat)
  nearest = reachable.min_by(beat => (beat - rounded).abs()) else return rounded
  if (F64(nearest) - exact).abs() <= snap_pixels * beats_per_pixel { nearest } else { rounded }
}

// A line for each beat that's in view. One with no length is drawn as a dot.
fn uprights(beats: [Int], top: Int, bottom: Int) -> Text {
  in_view = beats.filter(beat => @first_beat <= beat <= @last_beat)
  in_view.map(beat => "M{beat} {top}V{bottom}").join("")
}

// The water climbs in steps toward the dots, which are at the tipping point.
fn water_outline(number: PanNumber, pan: Pan) -> Text {
  levels = @coming.water.get(number) else return ""
  now = studio.attic.beat
  var outline = "M{now} {lane_height}", previous = 0
  for ahead, drops in levels[..min(@last_to_play + 1, @last_beat) - now] {
    if drops == previous { continue }
    height = F64(lane_height - spill_y) * F64(min(drops, pan.limit())) / F64(pan.limit())
    outline.add("H{now + ahead}V{(F64(lane_height) - height).to_fixed(1)}")
    previous = drops
  }

  outline + "H{@last_to_play}V{lane_height}"
}
