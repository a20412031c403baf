import test_tabs { BrowserTab, css, open_tab }
import ./page_helpers { give_cue, play_beats, tally }

with test_tabs

test "a hole drips on the beats that its settings show" {
  tab = open_tab("/")
  tab.click("Poke a hole over column 1")
  expect tab.texts(css(".summary")) == ["Its drips land on the floor."]
  tab.type("Drips every", "7")
  tab.type("Starting on", "6")
  expect tab.attribute(css(".pattern span:nth-child(13)"), "class") == "drip"
  expect tab.count(css(".pattern .drip")) == 2

  // A shorter gap pulls the start back to beat 3, and that drip takes five beats to the floor.
  tab.type("Drips every", "3")
  expect tab.value("Starting on") == "3"
  play_beats(tab, 7)
  expect tally(tab)[3] == "0"
  tab.click("Play one beat")
  expect tally(tab)[3] == "1"

  tab.click("Patch it")
  expect tab.is_visible("Poke a hole over column 1") and tab.is_visible("It's a wet evening")
}

test "a hole over two pans names the upper one, and its route ends there" {
  tab = open_tab("/")
  tab.click("Hole over column 6")
  expect tab.texts(css(".summary")) == ["Its drips land in pan 3."]
  expect tab.attribute(css(".route"), "d") == "M600 94Q600 94 600 196V276"
}

test "a pan's settings change its notes, its limit and where it spills" {
  tab = open_tab("/")
  play_beats(tab, 3)
  tab.click("Pan 2 on shelf 1, column 4")
  expect tab.texts(css(".summary"))
    == ["Sinks from D6 to E5, then spills in pan 5. It has 1 drop in it."]
  expect tab.attribute(css(".route"), "d") == "M400 196Q300 196 300 276V356"

  tab.click("Iron")
  tab.type("Size", "64")
  tab.type("Tipping point", "10")
  tab.click("Down")
  expect tab.is_visible("10% full, at 7 drops")
  expect tab.texts(css(".summary"))
    == ["Sinks from E3 to F♯2, then spills in pan 7. It has 1 drop in it."]

  tab.click("Take it away")
  expect tab.is_visible("Put a pan on shelf 1, column 4")
}

test "each slider covers its setting's range, and no more" {
  tab = open_tab("/")
  for (item, slider, low, high) in [
    ("Hole over column 2", "Starting on", "1", "4"),
    ("Hole over column 2", "Drips every", "1", "16"),
    ("Select pan 1", "Size", "4", "64"),
    ("Select pan 1", "Tipping point", "10", "100"),
  ] {
    tab.click(item)
    expect tab.attribute(slider, "min") == low and tab.attribute(slider, "max") == high
  }
}

fn rhythm(tab: BrowserTab) -> List<Text> { tab.texts(css(".inspector .shown")) }

test "dragging a hole's gap down and back leaves its start, and the cue that needs it" {
  tab = open_tab("/")
  give_cue(tab, 2, 18)
  tab.click("Hole over column 4")
  box = tab.bounding_box("Drips every")
  (at_one, at_three) = (2.0, box.width / 6.0)
  tab.point_at("Drips every", at_three, box.height / 2.0)
  tab.pointer_down()
  tab.point_at("Drips every", at_one, box.height / 2.0)
  expect rhythm(tab) == ["1 beat"]
  tab.point_at("Drips every", at_three, box.height / 2.0)
  tab.pointer_up()
  expect rhythm(tab) == ["3 beats", "beat 2"] and tab.value("Starting on") == "2"
  expect tab.is_visible("Cue 18: met")
}

fn press_on_gap(tab: BrowserTab, key: Str, times: Int) {
  for _ in 0..times { tab.press_in("Drips every", key) }
}

test "the keys bring a hole's start back, until another change comes between" {
  tab = open_tab("/")
  tab.click("Hole over column 8")
  press_on_gap(tab, "left", 6)
  expect rhythm(tab) == ["2 beats", "beat 2"]
  press_on_gap(tab, "right", 2)
  expect rhythm(tab) == ["4 beats", "beat 3"] and tab.value("Starting on") == "3"
  tab.click("Undo")
  expect rhythm(tab) == ["8 beats", "beat 3"] and tab.is_disabled("Undo")

  press_on_gap(tab, "left", 6)
  tab.type("Tempo", "100")
  press_on_gap(tab, "right", 6)
  expect rhythm(tab) == ["8 beats", "beat 2"]
}

test "a hole's start comes back after Start over and a new volume, but not after Undo and Redo" {
  tab = open_tab("/")
  tab.click("Hole over column 8")
  tab.type("Drips every", "2")
  tab.click("Start over")
  tab.type("Volume", "50")
  tab.type("Drips every", "4")
  expect rhythm(tab) == ["4 beats", "beat 3"]

  tab.type("Drips every", "2")
  for button in ["Undo", "Redo"] { tab.click(button) }
  tab.type("Drips every", "8")
  expect rhythm(tab) == ["8 beats", "beat 2"]
  for _ in 0..2 { tab.click("Undo") }
  expect rhythm(tab) == ["8 beats", "beat 3"] and tab.is_disabled("Undo")
}
