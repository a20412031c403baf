// The settings of the selected hole or pan.
import icons { Icon }
import ./aim { Aim }
import ./cue_panel { CuePanel }
import ./history { Knob }
import ./layout {
  Column, Hole, Metal, Pan, PanNumber, Pour, largest_size, longest_gap, smallest_size,
}
import ./places { Item }
import ./playback
import ./size_advice { SizeAdvice }
import ./slider { Slider }
import ./studio

pub view Inspector() {
  <section class="panel inspector" aria-label="Settings" tabindex="-1">
    if studio.selected is some(:pan(number)) and studio.layout.pans.get(number) is some(pan) {
      <PanSettings key={number} number={number} pan={pan}/>
    } else if studio.selected is some(:hole(column))
        and studio.layout.holes.get(column) is some(hole) {
      <HoleSettings key={column} column={column} hole={hole}/>
    } else {
      <Welcome/>
    }
  </section>
}

view Welcome() {
  <h2>"It's a wet evening"</h2>
  <p>
    "Drips play the pans, and each note sinks as its pan fills. When a pan tips into another, the chord changes."
  </p>
  <ul>
    <li><Icon name={icons.cloud_rain}/>"Let it rain, with your sound on."</li>
    <li><Icon name={icons.droplet}/>"Click the roof to poke a hole."</li>
    <li><Icon name={icons.cooking_pot}/>"Click a shelf to set out a pan."</li>
    <li><Icon name={icons.hand}/>"Click a pan to tune it, or drag it."</li>
  </ul>
}

view Heading(title: Str, removal: Str, item: Item) {
  <header>
    <h2>{title}</h2>
    <button class="ghost small" on.click={studio.remove(item)}>{removal}</button>
    <button class="ghost small icon" aria-label="Close the settings" on.click={studio.select(none)}>
      <Icon name={icons.x}/>
    </button>
  </header>
}

view HoleSettings(column: Column, hole: Hole) {
  <Heading title="Hole {column + 1}" removal="Patch it" item={:hole(column)}/>
  <p class="summary">"Its drips land {landing(column, 0)}."</p>
  <Slider
    label="Drips every"
    shown={hole.gap.with_noun("beat", "beats")}
    low={1}
    high={longest_gap}
    amount={hole.gap}
    on.slide={studio.set_gap(column, value)}
  />
  if hole.gap > 1 {
    <Slider
      label="Starting on"
      shown="beat {hole.delay + 1}"
      low={1}
      high={hole.gap}
      amount={hole.delay + 1}
      on.slide={studio.set_hole(column, Hole { ..hole, delay: value - 1 }, :delay(column))}
    />
  }
  <div class="pattern" aria-hidden="true">
    for beat in 1..=longest_gap { <span class.drip={hole.drips_on(beat)}>{beat}</span> }
  </div>
}

view PanSettings(number: PanNumber, pan: Pan) {
  // The pan is sounded whenever a change gives it another voice or note.
  fn change(changed: Pan, knob: Knob? = none) {
    water = studio.attic.water_in(number)
    is_new_note = studio.tuning.note_of(changed, water) != studio.tuning.note_of(pan, water)
    studio.set_pan(number, changed, knob: knob)
    if is_new_note or changed.metal != pan.metal { playback.tap(number) }
  }

  <Heading title="Pan {number}" removal="Take it away" item={:pan(number)}/>
  <p class="summary">{summary_of(number, pan)}</p>
  <div class="segmented" role="group" aria-label="Metal">
    for metal in Metal.all {
      <button aria-pressed={metal == pan.metal} on.click={change(Pan { ..pan, metal })}>
        <span class="swatch {metal.name}"></span>
        {metal.label}
      </button>
    }
  </div>
  <Slider
    label="Size"
    shown="{pan.size} drops"
    low={smallest_size}
    high={largest_size}
    amount={pan.size}
    on.slide={change(Pan { ..pan, size: value }, knob: :size(number))}
  />
  <Slider
    label="Tipping point"
    shown="{pan.tipping_point}% full, at {pan.limit().with_noun("drop", "drops")}"
    low={10}
    high={100}
    amount={pan.tipping_point}
    on.slide={change(Pan { ..pan, tipping_point: value }, knob: :tipping_point(number))}
  />
  <div class="pour">
    "Pours"
    <div class="segmented" role="group" aria-label="Pours">
      for pour in Pour.all {
        <button aria-pressed={pour == pan.pour} on.click={change(Pan { ..pan, pour })}>
          {pour.label}
        </button>
      }
    </div>
  </div>
  <Aim number={number} pan={pan}><SizeAdvice number={number} pan={pan}/></Aim>
  <CuePanel number={number} pan={pan}/>
}

fn summary_of(number: PanNumber, pan: Pan) -> Text {
  water = studio.attic.water_in(number).with_noun("drop", "drops")
  (empty, full) = (studio.tuning.note_of(pan, 0), studio.tuning.note_of(pan, pan.limit()))
  notes = "Sinks from {empty} to {full}"
  "{notes}, then spills {landing(pan.spill_column(), pan.spot.shelf + 1)}. It has {water} in it."
}

fn landing(column: Column, from_shelf: Int) -> Text {
  number = studio.layout.first_pan_in(column, from_shelf) else return "on the floor"
  "in pan {number}"
}
