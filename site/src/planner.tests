import random
import ./attic { Attic }
import ./helpers { layout_of, pan_on, with_cue, with_repeat }
import ./layout { Column, Cue, Hole, Pour, Spot }
import ./piece { Preset }

// Plans for the first of these cues, on Evening shower.
fn answer_for(cues: [(PanNumber, Cue)]) -> Text {
  var layout = Preset.shower.piece().layout
  for (number, cue) in cues { layout = with_cue(layout, number, cue) }
  in_words(find_plan(layout, cues[0].0))
}

fn in_words(answer: Answer) -> Text {
  match answer {
    :found(plan) => plan.changes.map(change => change.label()).join(", ")
    :would_miss_another => "would miss another"
    :no_plan => "no plan"
    :no_water => "no water"
  }
}

test "a plan makes one, two or three changes, and lists this pan's first" {
  expect answer_for([(2, 48)]) == "Pan 2: size 8 to 10"
  expect answer_for([(8, 128)]) == "Pan 3: size 20 to 38"
  expect answer_for([(1, 64)]) == "Pan 1: size 24 to 31, Hole 2: starting beat 1 to 3"
  expect answer_for([(6, 128)])
    == "Pan 6: size 44 to 33, Pan 3: size 20 to 11, Hole 6: starting beat 2 to 1"
}

test "a plan keeps the met cues, upstream and downstream, and not the missed ones" {
  expect answer_for([(6, 128), (3, 34)])
    == "Pan 6: size 44 to 10, Pan 4: size 32 to 36, Hole 8: starting beat 3 to 5"
  expect answer_for([(6, 128), (3, 34), (4, 52)]) == "would miss another"
  expect answer_for([(2, 48), (7, 97)]) == "Pan 2: size 8 to 5"
  expect answer_for([(2, 48), (7, 98)]) == "Pan 2: size 8 to 10"
}

test "there's no plan for a beat that's too soon, or for a pan with no hole upstream" {
  expect answer_for([(7, each(1, 4, 5))]) == "no plan"
  dry = layout_of([(1, Hole {})], [pan_on(0, 0, 4), pan_on(1, 0, 4)])
  expect in_words(find_plan(with_cue(dry, 2, 64), 2)) == "no water"
}

// The model follows README.md's rules for plans, and uses no flows. It plays the attic for every
// plan that's allowed.
fn tips_by_pan(layout: Layout, beats: Int) -> List<(PanNumber, Int)> {
  var attic = Attic(layout), tips = List<(PanNumber, Int)>()
  for _ in 0..beats {
    for spill in attic.play().spills { tips.push((spill.pan, attic.beat)) }
  }

  tips
}

fn model_reaches(layout: Layout, column: Int, shelf: Int, goal: PanNumber) -> Bool {
  if shelf == 4 { return false }
  for number, pan in layout.pans {
    if pan.spot.column != column or pan.spot.shelf != shelf { continue }
    return number == goal or model_reaches(layout, pan.spill_column(), shelf + 1, goal)
  }

  model_reaches(layout, column, shelf + 1, goal)
}

data Variant { layout: Layout, count: Int = 0, resizing: Int = 0 }

// To save time, a size is left out if the next one toward the pan's own tips at the same drops.
fn resizings(variant: Variant, number: PanNumber) -> List<Variant> {
  pan = variant.layout.pans[number]
  var variants = List<Variant>()
  for size in 4..=64 {
    if size == pan.size { continue }
    nearer = if size > pan.size { size - 1 } else { size + 1 }
    if Pan { ..pan, size }.limit() == Pan { ..pan, size: nearer }.limit() { continue }
    variants.push(Variant {
      layout: variant.layout.with_size(number, size),
      count: variant.count + 1,
      resizing: variant.resizing + (size - pan.size).abs(),
    })
  }

  variants
}

fn allowed_variants(layout: Layout, goal: PanNumber) -> List<Variant> {
  var retimed: List<Variant> = [Variant { layout }]
  for column, hole in layout.holes {
    for delay in 0..hole.gap {
      if delay == hole.delay or not model_reaches(layout, column, 0, goal) { continue }
      var changed = layout
      changed.holes[column] = Hole { ..hole, delay }
      retimed.push(Variant { layout: changed, count: 1 })
    }
  }

  var variants = retimed
  for number, pan in layout.pans {
    if not model_reaches(layout, pan.spill_column(), pan.spot.shelf + 1, goal) { continue }
    variants += retimed.flat_map(it => resizings(it, number))
  }

  variants + variants.flat_map(it => resizings(it, goal))
}

const model_beats = 48

// Low tipping points make for quick spills, and for few sizes that differ. Some cues are met.
fn random_layout(edit dice: random.Rng) -> Layout {
  var layout = Layout()
  for column in 0..3 {
    gap = 1 + dice.below(6)
    if dice.below(4) > 0 { layout.holes[column] = Hole { gap, delay: dice.below(gap) } }
  }

  for _ in 0..6 {
    layout.add_pan(Pan {
      spot: Spot { shelf: dice.below(4), column: dice.below(3) },
      size: 4 + dice.below(61),
      tipping_point: 10 + dice.below(16),
      pour: Pour.all[dice.below(3)],
      cue: 1 + dice.below(model_beats),
    })
  }

  for (number, beat) in tips_by_pan(layout, model_beats) {
    if dice.below(5) == 0 { layout = with_cue(layout, number, beat) }
  }

  layout
}

// Returns the number of changes, or the answer's words if there's no plan.
fn expect_same_as_model(layout: Layout, goal: PanNumber) -> Text {
  cues = layout.pans.keys().filter_map(number => (number, Int(try layout.pans[number].cue)))
  tips = tips_by_pan(layout, model_beats)
  unrepeated_tips = tips_by_pan(with_repeat(layout, none), model_beats)
  var plans = List<Variant>(), can_meet = false
  for variant in allowed_variants(layout, goal) {
    new_tips = tips_by_pan(variant.layout, model_beats)
    if not cues.any(cue => cue.0 == goal and new_tips.has(cue)) { continue }
    can_meet = true
    if cues.any(cue => tips.has(cue) and not new_tips.has(cue)) { continue }
    new_unrepeated_tips = tips_by_pan(with_repeat(variant.layout, none), model_beats)
    if cues.any(cue => unrepeated_tips.has(cue) and not new_unrepeated_tips.has(cue)) { continue }
    plans.push(variant)
  }

  answer = find_plan(layout, goal)
  if plans.map(it => (it.count, it.resizing)).min() is some(least) {
    :found(plan) = answer else panic("no plan was found")
    expect plans.any(it => it.layout == plan.after and (it.count, it.resizing) == least)
    return "{least.0}"
  }

  is_wet = layout.holes.any((column, _) => model_reaches(layout, column, 0, goal))
  expect in_words(answer)
    == if can_meet { "would miss another" } else if is_wet { "no plan" } else { "no water" }
  in_words(answer)
}

test "the answer is the one that playing every allowed plan gives" {
  set_time_limit(120s)
  var dice = random.new(each(0..3)), kinds = Set<Text>()
  for _ in 0..100 {
    layout = random_layout(edit dice)
    for goal, _ in layout.pans { kinds.add(expect_same_as_model(layout, goal)) }
  }

  expect kinds == Set.of(["0", "1", "2", "3", "would miss another", "no plan", "no water"])
}

test "with a repeat too, the answer is the one that playing every allowed plan gives" {
  set_time_limit(120s)
  var dice = random.new(3), kinds = Set<Text>()
  for _ in 0..100 {
    layout = with_repeat(random_layout(edit dice), 8 + dice.below(model_beats - 8))
    for goal, _ in layout.pans { kinds.add(expect_same_as_model(layout, goal)) }
  }

  expect ["0", "1", "2", "would miss another", "no plan", "no water"].all(kind => kinds.has(kind))
}
