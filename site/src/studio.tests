import random
import test_tabs { BrowserTab, css, open_tab }
import ./page_helpers {
  FakeSpeaker, counter, give_cue, pick_attic, play_beats, repeat_after, store_code, stored_code,
  tally,
}
import ./speaker { Speaker }

with test_tabs, Speaker = FakeSpeaker {}

test "a bare attic starts dry and says what to do, and Undo brings the old one back" {
  tab = open_tab("/")
  tab.click("Play one beat")
  pick_attic(tab, "A bare attic")
  expect tab.count(css(".pan")) == 0 and tally(tab) == ["0", "0", "0", "0"]
  expect tab.has_text(css(".timeline"), "Nothing will spill yet.")
  tab.click("Undo")
  expect tab.count(css(".pan")) == 8 and tab.is_disabled("Undo")
}

test "the moves of one slider are undone together" {
  tab = open_tab("/")
  tab.click("Select pan 2")
  for size in ["9", "10", "11"] { tab.type("Size", size) }
  tab.type("Tipping point", "50")
  tab.click("Undo")
  expect (tab.value("Size"), tab.value("Tipping point")) == ("11", "75")
  tab.click("Undo")
  expect tab.value("Size") == "8" and tab.is_disabled("Undo")
  tab.click("Redo")
  expect tab.value("Size") == "11"
}

// A model of the sliders' settings, for two holes and the pan under the first.
data Settings {
  gaps: List<Int>,
  starts: List<Int>,
  size: Int = 9,
  point: Int = 50,
  tempo: Int = 60,
}

fn code_of(it: Settings) -> Text {
  holes = [0, 1].map(i => "h{i}.{it.gaps[i]}.{it.starts[i] - 1}").join("-")
  "{it.tempo}-major-{holes}-p1.0.0.tin.{it.size}.{it.point}.down"
}

const sliders: List<(Text, Int)> = [
  ("Drips every", 0),
  ("Drips every", 1),
  ("Starting on", 0),
  ("Starting on", 1),
  ("Size", 0),
  ("Tipping point", 0),
  ("Tempo", 0),
]

// Puts one slider straight on a value, which is drawn from 0 to 15.
fn slid(from: Settings, slider: Str, hole: Int, drawn: Int) -> (Settings, Int) {
  var to = from
  amount = match slider {
    "Drips every" => 1 + drawn
    "Starting on" => 1 + drawn % from.gaps[hole]
    else => 60 + drawn % 4
  }

  match slider {
    "Drips every" => to.gaps[hole] = amount
    "Starting on" => to.starts[hole] = amount
    "Size" => to.size = amount
    "Tipping point" => to.point = amount
    else => to.tempo = amount
  }

  to.starts[hole] = min(to.starts[hole], to.gaps[hole])
  (to, amount)
}

test "wherever a slider goes in one step of Undo, it ends as if it had gone straight there" {
  set_time_limit(120s)
  var dice = random.new(each(0..4)), now = Settings { gaps: [16, 12], starts: [14, 9] }
  var undone_to = List<Settings>(), run: Int? = none
  tab = open_tab("/")
  store_code(tab, code_of(now))
  for _ in 0..30 {
    which = dice.below(sliders.size)
    (slider, hole) = sliders[which]
    if slider == "Starting on" and now.gaps[hole] == 1 { continue }
    for _ in 0..=dice.below(4) {
      // Neither selecting nor a beat ends a step of Undo.
      tab.click(if which < 4 { "Hole over column {hole + 1}" } else { "Select pan 1" })
      if dice.below(4) == 0 { play_beats(tab, 1) }
      before = if run == which { undone_to[undone_to.size - 1] } else { now }
      (next, amount) = slid(before, slider, hole, dice.below(16))
      tab.type(slider, "{amount}")
      if run != which and next != now {
        undone_to.push(now)
        run = which
      }

      now = next
      expect stored_code(tab) == code_of(now)
    }

    if dice.below(3) == 0 and undone_to.pop() is some(earlier) {
      tab.click("Undo")
      now = earlier
      run = none
      expect stored_code(tab) == code_of(now)
    }
  }
}

test "a slider's step outlasts a Redo that does nothing, but not another tab's change" {
  tab = open_tab("/")
  tab.click("Select pan 2")
  tab.type("Size", "9")
  tab.focus("Start over")
  tab.press("ctrl+shift+z")
  tab.type("Size", "10")
  tab.click("Undo")
  expect tab.value("Size") == "8"

  tab.type("Size", "11")
  open_tab("/").type("Tempo", "90")
  tab.type("Size", "12")
  tab.click("Undo")
  expect tab.value("Size") == "11" and tab.is_disabled("Undo")
}

test "undoing a new hole leaves nothing selected" {
  tab = open_tab("/")
  tab.click("Poke a hole over column 1")
  expect tab.count(css(".route")) == 1
  tab.click("Undo")
  expect tab.count(css(".route")) == 0 and tab.is_visible("It's a wet evening")
}

test "a new pan has nothing of the old one that had its number" {
  tab = open_tab("/")
  play_beats(tab, 2)
  expect tab.count(css("[data-pan='1'] .ring")) == 1
  tab.press_in("Pan 1 on shelf 1, column 2", "delete")
  tab.click("Put a pan on shelf 1, column 1")
  expect tab.count(css("[data-pan='1'] .ring")) == 0
  expect tab.has_text(css(".summary"), "It has 0 drops in it.")
}

// One hole drips on every beat into pan 1, which pours each four drops toward pan 2. The other
// drips on odd beats, onto the floor. After ten beats, there's water everywhere.
fn open_wet_attic() -> BrowserTab {
  tab = open_tab("/")
  code = "60-major-h0.1.0-h4.2.0-p1.0.0.tin.4.100.right-p2.2.1.iron.20.100.down"
  store_code(tab, code)
  play_beats(tab, 10)
  tab
}

const lower_pan = "Pan 2 on shelf 3, column 2"

fn expect_water_untouched(tab: BrowserTab) {
  expect counter(tab) == "Beat 10"
  expect tally(tab) == ["15", "7", "5", "3"]
  for (place, drops) in [("100 196", 1), ("200 356", 4), ("500 276", 1), ("500 436", 1)] {
    expect tab.count(css(".fall[transform='translate({place})'] .drop")) == drops
  }

  tab.click("Select pan 2")
  expect tab.has_text(css(".summary"), "It has 4 drops in it.")
}

type Edit =
  | poke_hole
  | patch_hole
  | carry_hole
  | gap
  | delay
  | add_pan
  | carry_pan
  | metal
  | size
  | tipping_point
  | pour
  | suggested_size
  | cue
  | tempo
  | tuning
  | repeat

fn make(tab: BrowserTab, change: Edit) {
  is_to_hole = change is :patch_hole | :gap | :delay
  tab.click(if is_to_hole { "Hole over column 5" } else { lower_pan })
  match change {
    :poke_hole => tab.click("Poke a hole over column 9")
    :patch_hole => tab.click("Patch it")
    :carry_hole => tab.press_in("Hole over column 5", "shift+left")
    :gap => tab.type("Drips every", "7")
    :delay => tab.type("Starting on", "2")
    :add_pan => tab.click("Put a pan on shelf 2, column 5")
    :carry_pan => tab.press_in(lower_pan, "shift+up")
    :metal => tab.click("Brass")
    :size => tab.type("Size", "4")
    :tipping_point => tab.type("Tipping point", "10")
    :pour => tab.click("Left")
    :suggested_size => {
      tab.type("Tip it on beat", "11")
      tab.click("Use size 8")
    }
    :cue => give_cue(tab, 2, 40)
    :tempo => tab.type("Tempo", "200")
    :tuning => tab.type("Tuning", "Untuned")
    :repeat => repeat_after(tab, "8")
  }
}

test "no edit disturbs the water, and nor does undoing or redoing it" {
  change = Edit.all[each(0..Edit.all.size)]
  tab = open_wet_attic()
  before = stored_code(tab)
  make(tab, change)
  after = stored_code(tab)
  expect after != before
  expect_water_untouched(tab)

  for (button, saved) in [("Undo", before), ("Redo", after)] {
    tab.click(button)
    expect stored_code(tab) == saved
    expect_water_untouched(tab)
  }
}

test "dragging a hole or a pan doesn't disturb the water" {
  tab = open_wet_attic()
  tab.drag("Hole over column 5", "Poke a hole over column 9")
  tab.drag(lower_pan, "Put a pan on shelf 2, column 9")
  expect tab.is_visible("Hole over column 9") and tab.is_visible("Pan 2 on shelf 2, column 9")
  expect_water_untouched(tab)
}

test "the water outlasts the shortcuts, the help, a copied link and another tab's edit" {
  tab = open_wet_attic()
  tab.click("Poke a hole over column 9")
  for key in ["ctrl+z", "ctrl+shift+z", "?", "escape"] { tab.press(key) }
  tab.click("Copy a link")
  open_tab("/").click("Poke a hole over column 8")
  expect tab.count(css(".hole")) == 4
  expect_water_untouched(tab)

  // Playing and pausing at once is one beat, on which the spill lands and both holes drip.
  for _ in 0..2 { tab.press("p") }
  expect tally(tab) == ["17", "4", "10", "3"]
}

test "a pan that Undo brings back is empty, since its water has fallen" {
  tab = open_wet_attic()
  tab.press_in(lower_pan, "delete")
  tab.click("Undo")
  expect tab.is_visible(lower_pan)
  expect tally(tab) == ["15", "11", "1", "3"]
}

test "selecting isn't a change to undo, but a slider's move after an Undo is" {
  tab = open_tab("/")
  tab.click("Pan 2 on shelf 1, column 4")
  expect tab.is_disabled("Undo")
  for size in ["9", "10"] {
    tab.type("Size", size)
    tab.click("Undo")
    expect tab.value("Size") == "8"
  }
}

test "another attic opens with nothing selected, ringing or tipping" {
  tab = open_wet_attic()
  tab.click("Select pan 1")
  leftovers = [css(".route"), css(".ring"), css(".tipping")]
  expect leftovers.map(it => tab.count(it)) == [1, 2, 1]
  pick_attic(tab, "The staircase")
  expect leftovers.map(it => tab.count(it)) == [0, 0, 0]
}

test "Undo after opening another attic keeps that attic's beat and water" {
  tab = open_tab("/")
  pick_attic(tab, "The staircase")
  play_beats(tab, 4)
  tab.click("Undo")
  expect tab.count(css(".pan")) == 8 and counter(tab) == "Beat 4"
  expect tally(tab) == ["3", "0", "3", "0"]
}
