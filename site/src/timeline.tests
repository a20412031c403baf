import test_tabs { BrowserTab, css, open_tab, wait }
import ./page_helpers {
  FakeSpeaker, advice, cue_statuses, give_cue, is_tipping, next_spill, play_beats, repeat_after,
}
import ./speaker { Speaker }

with test_tabs, Speaker = FakeSpeaker {}

test "the timeline shows when each pan will spill" {
  tab = open_tab("/")

  // Pans 1 to 4 need 12, 6, 16 and 7 drips. Pan 5 needs 24 drops, which two spills from pan 2 and
  // one from pan 1 bring. Pan 6 needs 33, from two of pan 3's and one of pan 4's.
  expect tab.texts(css(".lane .next"))[..6]
    == ["beat 46", "beat 18", "beat 34", "beat 52", "beat 48", "beat 67"]
  tab.type("Beats in view", "64 beats")
  expect tab.attribute(css("[data-lane='2'] .spills"), "d") == "M18 5V5M36 5V5M54 5V5"
  level = tab.attribute(css("[data-lane='2'] .level"), "d") else ""
  expect level.starts_with("M0 20H3V17.5H6V15.0H9V12.5H12V10.0H15V7.5H18V20.0H21V17.5")
}

test "the timeline turns over as the beats pass, and a pan tips when it said" {
  tab = open_tab("/")
  tab.type("Tempo", "60")
  tab.click("Let it rain")
  wait(32.5s)
  expect not is_tipping(tab, 3)
  wait(1s)
  expect is_tipping(tab, 3)
  expect next_spill(tab, 3) == "beat 66"
  expect tab.attribute(css("[data-lane='3'] svg"), "viewBox") == "32 0 128 20"
  expect tab.attribute(css("[data-lane='3'] .playhead"), "d") == "M34 0V20"
  expect tab.texts(css(".marks span")) == ["32", "48", "64", "80", "96", "112", "128", "144"]
}

test "patching a hole takes its spills off the timeline" {
  tab = open_tab("/")
  tab.press_in("Hole over column 4", "delete")
  expect next_spill(tab, 2) == "not soon"
  expect next_spill(tab, 5) == "beat 96"
}

test "late in a piece, the timeline still shows the spills, and a click on it gets a size" {
  set_time_limit(120s)

  // Drips land on every eighth beat, and the pan tips on every 160th.
  tab = open_tab("/?attic=60-major-h0.8.6-p1.0.0.tin.20.100.down")
  tab.click("Let it rain")
  wait(599.5s)
  tab.click("Pause")
  tab.type("Beats in view", "512 beats")
  expect tab.attribute(css(".lane svg"), "viewBox") == "512 0 512 20"
  expect tab.attribute(css(".spills"), "d") == "M640 5V5M800 5V5M960 5V5"
  expect (tab.attribute(css(".level"), "d") else "").starts_with("M600 20H600V8.8H608V8.0")

  // The middle is beat 768. The pan holds 15 drops, and 21 more will have come by then.
  tab.click(css(".lane svg"))
  tab.click("Use size 36")
  expect tab.attribute(css(".spills"), "d") == "M768 5V5"
}

test "a lane names its next spill even if that's out of view, and takes a click on any beat" {
  tab = open_tab("/?attic=60-major-h0.16.0-p1.0.0.tin.7.100.down-p2.1.0.tin.28.100.down")
  expect tab.texts(css(".lane .next")) == ["beat 98", "beat 435"]

  // Only beat 99 can be reached, which is too far from the middle for the click to mean that.
  tab.click(css("[data-lane='2'] svg"))
  expect advice(tab) == ["Found no size that tips on beat 64.", "Try beat 99"]
}

test "while a lane says not soon, the timeline says how far it looked" {
  // The 33rd drip lands on beat 514, which comes into reach on beat 2.
  tab = open_tab("/?attic=60-major-h0.16.0-h1.1.0-p1.0.0.tin.33.100.down-p2.0.1.tin.4.100.down")
  reach = "“Not soon” means no spill was found. The page looked only 512 beats ahead."
  tab.click("Play one beat")
  expect tab.texts(css(".lane .next")) == ["not soon", "beat 5"] and tab.is_visible(reach)
  tab.click("Play one beat")
  expect tab.texts(css(".lane .next")) == ["beat 514", "beat 5"] and not tab.is_visible(reach)
}

test "a timeline with no pans asks only for what's missing" {
  tab = open_tab("/?attic=60-major")
  expect tab.texts(css(".nothing"))
    == ["Nothing will spill yet. Poke a hole in the roof, and put a pan under it."]
  tab.click("Poke a hole over column 1")
  expect tab.texts(css(".nothing")) == ["Nothing will spill yet. Put a pan under the drips."]
}

test "a lane says whether its cue is met, and marks the beat while that's in view" {
  tab = open_tab("/")
  give_cue(tab, 5, 96)
  give_cue(tab, 8, 400)
  tab.click("Close the settings")
  expect cue_statuses(tab) == ["Cue 96: met", "Cue 400: missed"]
  expect tab.attribute(css("[data-lane='5'] .cue-mark.met"), "d") == "M96 0V20"
  late_mark = css("[data-lane='8'] .cue-mark:not(.met)")
  expect tab.attribute(late_mark, "d") == ""
  tab.type("Beats in view", "512 beats")
  expect tab.attribute(late_mark, "d") == "M400 0V20"

  open_tab("/").press_in("Hole over column 4", "delete")
  expect tab.texts(css("[data-lane='5'] .cue-status")) == ["Cue 96: met"]
  open_tab("/").press_in("Hole over column 2", "delete")
  expect tab.texts(css("[data-lane='5'] .cue-status")) == ["Cue 96: missed"]
}

fn drawn(tab: BrowserTab, number: Int, part: Str) -> Text {
  tab.attribute(css("[data-lane='{number}'] .{part}"), "d") else panic("that isn't drawn")
}

test "the timeline has no spill or water after the repeat, and has next time round's spills" {
  tab = open_tab("/")
  note = "After beat 40 comes beat 1. Dots behind the playhead are for next time round."
  expect tab.count(css(".unplayed")) == 0 and not tab.is_visible(note)
  repeat_after(tab, "40")
  expect tab.texts(css(".lane .next"))[..4] == ["not soon", "beat 18", "beat 34", "not soon"]
  expect drawn(tab, 2, "spills") == "M18 5V5M36 5V5" and drawn(tab, 1, "spills") == ""
  expect drawn(tab, 2, "level").ends_with("H36V20.0H39V17.5H40V20")
  expect drawn(tab, 2, "unplayed") == "M40 0H128V20H40" and tab.is_visible(note)

  play_beats(tab, 35)
  expect tab.texts(css(".lane .next"))[1..3] == ["beat 36", "next time round, beat 34"]
  expect drawn(tab, 2, "spills") == "M36 5V5M18 5V5"
  expect tab.attribute(css("[data-lane='2'] svg"), "viewBox") == "0 0 128 20"

  // It holds 5 drops, so it now tips on beat 39. From a dry start, it would tip on 21.
  tab.click("Select pan 2")
  tab.type("Size", "9")
  expect drawn(tab, 2, "spills") == "M39 5V5M21 5V5"
}

test "past the repeat, the timeline has only next time round's spills" {
  tab = open_tab("/")
  play_beats(tab, 33)
  repeat_after(tab, "20")
  expect tab.texts(css(".lane .next"))[1..3] == ["next time round, beat 18", "not soon"]
  expect drawn(tab, 2, "spills") == "M18 5V5" and drawn(tab, 3, "spills") == ""
  expect drawn(tab, 2, "level") == "M33 20H33V7.5H33V20"
}

test "the view always has the playhead, and turns no further than it must to show the repeat" {
  expect [0, 31, 32, 64, 96, 200].map(beat => first_in_view(beat, 200, 128))
    == [0, 0, 32, 64, 96, 96]
  for (beat, repeat) in [(0, 8), (128, 128), (129, 128), (512, 512), (9000, 8)] {
    for span in spans {
      first = first_in_view(beat, repeat, span)
      expect 0 <= first <= beat <= first + span
    }
  }
}
