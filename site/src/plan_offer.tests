import test_tabs { BrowserTab, css, open_tab, wait }
import ./page_helpers {
  FakeSpeaker, advice, code_shown, counter, cue_statuses, give_cue, is_tipping, next_spill,
  pick_attic, play_beats, repeat_after, tally,
}
import ./speaker { Speaker }

with test_tabs, Speaker = FakeSpeaker {}

fn shown(tab: BrowserTab) -> List<Text> { tab.texts(css(".plan :is(li, p)")) }

fn plan_for(tab: BrowserTab, number: Int) -> List<Text> {
  tab.click("Select pan {number}")
  tab.click("Find a plan")
  wait(20ms)
  shown(tab)
}

test "a plan changes nothing until it's used, and then just what it listed, as one step of Undo" {
  tab = open_tab("/")
  give_cue(tab, 1, 64)
  expect tab.is_visible("Found no size that tips on beat 64.")
  before = code_shown(tab)
  expect plan_for(tab, 1) == ["Pan 1: size 24 to 31", "Hole 2: starting beat 1 to 3"]
  expect code_shown(tab) == before

  tab.click("Use this plan")
  expect code_shown(tab) == before.replace("copper.24", "copper.31").replace("h1.4.0", "h1.4.2")
  expect cue_statuses(tab) == ["Cue 64: met"] and next_spill(tab, 1) == "beat 64"
  expect not tab.is_visible("Find a plan") and not tab.is_visible("Use this plan")
  tab.click("Undo")
  expect code_shown(tab) == before and cue_statuses(tab) == ["Cue 64: missed"]
  expect tab.is_visible("Find a plan")
}

test "each cue that's met narrows the plans, until there are none" {
  tab = open_tab("/")
  give_cue(tab, 6, 128)
  expect plan_for(tab, 6)
    == ["Pan 6: size 44 to 33", "Pan 3: size 20 to 11", "Hole 6: starting beat 2 to 1"]
  give_cue(tab, 3, 34)
  expect plan_for(tab, 6)
    == ["Pan 6: size 44 to 10", "Pan 4: size 32 to 36", "Hole 8: starting beat 3 to 5"]
  give_cue(tab, 4, 52)
  expect cue_statuses(tab) == ["Cue 34: met", "Cue 52: met", "Cue 128: missed"]
  expect plan_for(tab, 6) == ["Every plan for beat 128 would miss another cue."]
}

test "another tab's cue withdraws a plan, and the next plan keeps that cue" {
  tab = open_tab("/")
  give_cue(tab, 2, 48)
  expect plan_for(tab, 2) == ["Pan 2: size 8 to 10"]
  give_cue(open_tab("/"), 7, 97)
  expect shown(tab).is_empty() and cue_statuses(tab) == ["Cue 48: missed", "Cue 97: met"]
  expect plan_for(tab, 2) == ["Pan 2: size 8 to 5"]
  tab.click("Use this plan")
  expect cue_statuses(tab) == ["Cue 48: met", "Cue 97: met"]
}

fn open_with_cue_after_repeat(second_cue: Int) -> BrowserTab {
  tab = open_tab("/")
  give_cue(tab, 7, 97)
  give_cue(tab, 2, second_cue)
  repeat_after(tab, "64")
  tab
}

test "a plan keeps the repeat, and a cue after it that would be met with no repeat" {
  tab = open_with_cue_after_repeat(48)
  expect plan_for(tab, 2) == ["Pan 2: size 8 to 5"]
  tab.click("Use this plan")
  expect cue_statuses(tab) == ["Cue 48: met", "Cue 97: missed"] and counter(tab) == "Beat 0 of 64"
  repeat_after(tab, "")
  expect cue_statuses(tab) == ["Cue 48: met", "Cue 97: met"]
}

test "a plan can meet a cue on the very beat of the repeat" {
  tab = open_tab("/")
  repeat_after(tab, "64")
  give_cue(tab, 1, 64)
  expect plan_for(tab, 1) == ["Pan 1: size 24 to 31", "Hole 2: starting beat 1 to 3"]
  tab.click("Use this plan")
  expect cue_statuses(tab) == ["Cue 64: met"]
  play_beats(tab, 64)
  expect counter(tab) == "Beat 64 of 64" and is_tipping(tab, 1)
  play_beats(tab, 1)
  expect counter(tab) == "Beat 1 of 64" and tally(tab) == ["0", "0", "0", "0"]
}

test "a cue after the repeat can stand in the way of every plan" {
  tab = open_with_cue_after_repeat(32)
  expect plan_for(tab, 2) == ["Every plan for beat 32 would miss another cue."]
}

test "the advice warns of a cue after the repeat, unless it would be missed anyway" {
  tab = open_with_cue_after_repeat(48)
  offer = "At size 21, it would tip on beat 48."
  expect advice(tab) == [offer, "That would miss the cue of pan 7.", "Use size 21"]
  give_cue(tab, 7, 98)
  give_cue(tab, 2, 48)
  expect advice(tab) == [offer, "Use size 21"]
  expect plan_for(tab, 2) == ["Pan 2: size 8 to 10"]
}

test "the page says when there's no plan, and when no water reaches the pan" {
  tab = open_tab("/")
  give_cue(tab, 7, 5)
  expect plan_for(tab, 7) == ["Found no plan for beat 5."]
  tab.click("Hear it")
  expect counter(tab) == "Beat 1"
  tab.click("Put a pan on shelf 1, column 1")
  give_cue(tab, 9, 64)
  expect plan_for(tab, 9) == ["Found no plan for beat 64.", "No water reaches this pan."]
}

test "a plan is for a dry start, and using it keeps the beat and the water" {
  set_time_limit(120s)
  tab = open_tab("/")
  play_beats(tab, 40)
  tab.click("Select pan 2")
  tab.type("Tip it on beat", "60")
  tab.click("Use size 10")
  tab.click("Keep as a cue")
  expect next_spill(tab, 2) == "beat 60" and cue_statuses(tab) == ["Cue 60: missed"]
  water = tally(tab)
  expect plan_for(tab, 2) == ["Pan 2: size 10 to 13"]
  tab.click("Use this plan")
  expect cue_statuses(tab) == ["Cue 60: met"] and next_spill(tab, 2) == "beat 66"
  expect counter(tab) == "Beat 40" and tally(tab) == water and water[0] == "48"
  tab.click("Start over")
  expect (tab.attribute(css("[data-lane='2'] .spills"), "d") else "").starts_with("M30 5V5M60 5V5")
}

test "a planned cue is heard with every drop counted, and Undo then takes back the plan" {
  tab = open_tab("/")
  give_cue(tab, 8, 128)
  before = code_shown(tab)
  expect plan_for(tab, 8) == ["Pan 3: size 20 to 38"]
  tab.click("Use this plan")
  play_beats(tab, 10)
  tab.click("Hear it")
  expect Speaker.play_beat.calls.size == 11 and Speaker.play_now.calls.is_empty()
  expect counter(tab) == "Beat 120" and tally(tab) == ["145", "1", "90", "54"]

  // Eight beats take 2.86 seconds.
  wait(3s)
  expect counter(tab) == "Beat 128" and tally(tab) == ["155", "78", "23", "54"]
  expect is_tipping(tab, 8)
  tab.click("Undo")
  expect code_shown(tab) == before
}

type Edit = poke_hole | metal | cue | other_cue | repeat | edit_and_undo | other_attic | other_tab

test "a change to any hole, pan, cue or repeat withdraws a search or its answer, for good" {
  (change, is_answered) = (Edit.all[each(0..Edit.all.size)], each(false, true))
  (tab, other) = (open_tab("/"), open_tab("/"))
  give_cue(tab, 2, 48)
  tab.click("Find a plan")
  if is_answered { wait(20ms) }
  expect shown(tab) == [if is_answered { "Pan 2: size 8 to 10" } else { "Looking for a plan…" }]
  match change {
    :poke_hole => tab.click("Poke a hole over column 9")
    :metal => tab.click("Iron")
    :cue => give_cue(tab, 2, 49)
    :other_cue => give_cue(tab, 8, 1)
    :repeat => repeat_after(tab, "64")
    :edit_and_undo => for button in ["Iron", "Undo"] { tab.click(button) }
    :other_attic => {
      pick_attic(tab, "Downpour")
      tab.click("Undo")
    }
    :other_tab => other.click("Poke a hole over column 9")
  }

  tab.click("Select pan 2")
  expect shown(tab).is_empty()
  wait(1s)
  expect shown(tab).is_empty() and tab.is_visible("Find a plan")
}

test "searches run side by side, and outlast beats and all else that leaves the layout alone" {
  (tab, other) = (open_tab("/"), open_tab("/"))
  give_cue(tab, 8, 128)
  give_cue(tab, 2, 48)
  tab.click("Find a plan")
  for button in ["Let it rain", "Select pan 8", "Find a plan"] { tab.click(button) }
  wait(2s)
  for button in ["Start over", "Hear it"] { tab.click(button) }
  tab.type("Tuning", "Minor scale")
  other.type("Tempo", "90")
  expect tab.value("Tempo") == "90" and shown(tab) == ["Pan 3: size 20 to 38"]
  tab.click("Select pan 2")
  tab.click("Use this plan")
  expect tab.value("Size") == "10" and tab.value("Tempo") == "90"
}

test "the keys find a plan and use it, and the focus stays with the cue" {
  tab = open_tab("/")
  tab.click("Select pan 2")
  tab.type("Tip it on beat", "48")
  tab.press("tab")
  tab.press("enter")
  tab.press_in("Find a plan", "enter")
  wait(20ms)
  tab.press("tab")
  expect tab.is_focused("Use this plan")
  tab.press("enter")
  expect cue_statuses(tab) == ["Cue 48: met"] and tab.is_focused(css(".cue"))
}

test "cues and a plan fit on a phone" {
  tab = open_tab("/")
  tab.resize(340, 700)
  give_cue(tab, 6, 128)
  expect plan_for(tab, 6).size == 3 and cue_statuses(tab) == ["Cue 128: missed"]
  for part in ["html", ".inspector", ".timeline"] {
    expect not tab.overflows_horizontally(css(part))
  }
}
