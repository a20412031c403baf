// Finds the best plan for a cue. It tries every one on flows, and then plays the best in the attic.
import ./cues { cues_to_keep }
import ./flow {
  Flow, course_from, holes_upstream, inflows_of, joined, pans_upstream, departure_for, spilled,
  is_tipped_by, without,
}
import ./layout { Layout, Pan, PanNumber, PanSize, largest_size, smallest_size }
import ./plan { Change, Plan, with_changes }

pub type Answer = found(Plan) | would_miss_another | no_plan | no_water

pub fn find_plan(layout: Layout, number: PanNumber) -> Answer {
  require layout.pans.get(number)?.cue is not none
  claim if result is :found(plan) { plan.pan == number and identical(plan.before, layout) }

  holes = holes_upstream(layout, number)
  if holes.is_empty() { return :no_water }

  // Flows know nothing of the repeat, and no plan moves it.
  if layout.pans[number].cue is some(cue) and not layout.reaches(cue) { return :no_plan }

  var search = Search(layout, number)
  search.try_with([])
  for column in holes {
    hole = layout.holes[column]
    for delay in 0..hole.gap {
      if delay != hole.delay { search.try_with([:start(column, hole.delay, delay)]) }
    }
  }

  changes = search.best else return if search.can_meet_cue { :would_miss_another } else { :no_plan }
  :found(Plan.of(layout, number, changes) else panic("the flows and the attic disagree"))
}

// The number of changes, the total change of size, and how far a starting beat moves.
type Cost = (Int, Int, Int)

fn cost_of(changes: [Change]) -> Cost {
  resizing = changes.sum(it => if it is :size(_, from, to) { (to - from).abs() } else { 0 })
  shift = changes.sum(it => if it is :start(_, from, to) { (to - from).abs() } else { 0 })
  (changes.size, resizing, shift)
}

data Choice { size: PanSize, limit: Int }

// Sizes that tip at the same number of drops act alike, so only the nearest of them is tried. The
// pan's own size comes first.
fn choices_for(pan: Pan) -> List<Choice> {
  var choices = List<Choice>()
  for size in smallest_size..=largest_size {
    choices.push(Choice { size, limit: Pan { ..pan, size }.limit() })
  }

  choices.sort_by(choice => (choice.size - pan.size).abs())
  choices.filter(choice => choices.first_where(it => it.limit == choice.limit) == choice)
}

// A pan on the course from the highest one that's being resized down to the floor. `side_flow` is
// what reaches it from elsewhere, which no size on the course can change.
data Stage { number: PanNumber, choices: List<Choice>, side_flow: Flow, cue_departure: Size? }

// `cue_departures` has the pan that's being planned for, and each of the cues to keep.
// `can_meet_cue` says whether any changes so far have met the cue, whatever they did to the others.
type Search {
  layout: Layout,
  target: PanNumber,
  cue_departures: Map<PanNumber, Size>,
  choices: Map<PanNumber, List<Choice>>,
  best: List<Change>? = none,
  can_meet_cue: Bool = false,
}

fn Search.new(layout: Layout, target: PanNumber) -> Search {
  to_keep = cues_to_keep(layout)
  var cue_departures = Map<PanNumber, Size>()
  for number, pan in layout.pans {
    cue = pan.cue else continue
    if number == target or to_keep.has(number) { cue_departures[number] = departure_for(pan, cue) }
  }

  resizable = [target] + pans_upstream(layout, target)
  choices = Map.of(resizable, number => (number, choices_for(layout.pans[number])))
  Search { layout, target, cue_departures, choices }
}

fn Search.could_be_best(self, changes: [Change]) -> Bool {
  best = @best else return true
  cost_of(changes) < cost_of(best)
}

// Tries every size of the target, with every size of each pan upstream, after a change to a hole.
fn Search.try_with(edit self, hole_changes: [Change]) {
  if not @could_be_best(hole_changes) { return }
  layout = with_changes(@layout, hole_changes) else panic("a hole's change doesn't fit it")
  last_departure = @cue_departures.values().max() else panic("the target has no cue")
  inflows = inflows_of(layout, last_departure)
  missed = @cue_departures.keys().filter(number => {
    not is_tipped_by(@cue_departures[number], inflows[number], layout.pans[number].limit())
  })

  dry = List.filled(last_departure + 1, 0)
  for top in @choices.keys() {
    course = course_from(layout, top)
    var stages = List<Stage>(), poured = dry
    for number in course {
      pan = layout.pans[number]
      stages.push(Stage {
        number,
        choices: if number == top or number == @target {
          @choices[number]
        } else {
          [Choice { size: pan.size, limit: pan.limit() }]
        },
        side_flow: without(inflows[number], poured),
        cue_departure: @cue_departures.get(number),
      })

      poured = spilled(inflows[number], pan.limit())
    }

    // A cue that the hole's change missed can be put right only on the course.
    @follow(stages, dry, hole_changes, missed.all(number => course.has(number)))
  }
}

// Follows the water through the stages that are left, trying each choice of size on the way.
fn Search.follow(edit self, stages: [Stage], poured: Flow, changes: [Change], keeps_cues: Bool) {
  // Once the cue is known to be within reach, changes that miss another have nothing more to tell.
  if @can_meet_cue and not keeps_cues { return }
  [stage, ..] = stages else {
    @can_meet_cue = true
    if keeps_cues { @best = changes }
    return
  }

  inflow = joined(stage.side_flow, poured)
  from = stage.choices[0].size
  for choice in stage.choices {
    is_on_cue = if stage.cue_departure is some(departure) {
      is_tipped_by(departure, inflow, choice.limit)
    } else {
      true
    }

    if not is_on_cue and (stage.number == @target or @can_meet_cue) { continue }
    var tried: List<Change> = changes
    if choice.size != from { tried.insert(0, :size(stage.number, from, choice.size)) }

    // The nearest sizes come first, so the rest would cost at least as much.
    if not @could_be_best(tried) { return }
    @follow(stages[1..], spilled(inflow, choice.limit), tried, keeps_cues and is_on_cue)
  }
}
