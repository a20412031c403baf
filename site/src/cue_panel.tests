import test_tabs { BrowserTab, css, open_tab, wait }
import ./page_helpers {
  FakeSpeaker, code_shown, counter, give_cue, is_tipping, pick_attic, play_beats, repeat_after,
}
import ./speaker { Speaker }

with test_tabs, Speaker = FakeSpeaker {}

fn status_of(tab: BrowserTab, number: Int) -> Text {
  tab.click("Select pan {number}")
  tab.texts(css(".cue header p")).join("")
}

test "a cue follows the settings and Undo, and not the beat or the water" {
  set_time_limit(120s)
  tab = open_tab("/")
  give_cue(tab, 5, 96)
  expect status_of(tab, 5) == "Cue 96: met"
  tab.click("Select pan 1")
  tab.type("Size", "30")
  expect status_of(tab, 5) == "Cue 96: missed"
  tab.click("Undo")
  expect status_of(tab, 5) == "Cue 96: met"
  play_beats(tab, 100)
  expect status_of(tab, 5) == "Cue 96: met"
  expect tab.has_text(css(".cue"), "would tip on that beat after Start over")
}

test "only a beat from 1 to 512 is kept as a cue" {
  tab = open_tab("/")
  reason = "That wasn't kept. A cue is a whole number, from 1 to 512."
  give_cue(tab, 5, 96)
  for nonsense in ["0", "513", "soon", "", "9.5", "-1", "99999999999999999999"] {
    tab.type("Tip it on beat", nonsense)
    expect not tab.is_visible(reason)
    tab.click("Keep as a cue")
    expect tab.is_visible(reason) and status_of(tab, 5) == "Cue 96: met"
  }

  // The first has been played, and neither has a size.
  play_beats(tab, 2)
  for beat in [1, 512] {
    give_cue(tab, 5, beat)
    expect status_of(tab, 5) == "Cue {beat}: missed" and not tab.is_visible(reason)
  }
}

test "a cue is kept by a reload, a link and an earlier attic" {
  tab = open_tab("/")
  give_cue(tab, 5, 96)
  tab.reload()
  expect status_of(tab, 5) == "Cue 96: met"
  expect status_of(open_tab("/?attic={code_shown(tab)}", browser: "other"), 5) == "Cue 96: met"
  pick_attic(tab, "Evening shower")
  expect status_of(tab, 5) == "No cue"
  pick_attic(tab, "Your attic 1: 4 holes, 8 pans")
  expect status_of(tab, 5) == "Cue 96: met"
}

test "a cue moves with its pan, and goes when it does" {
  tab = open_tab("/")
  give_cue(tab, 5, 96)
  tab.press_in("Pan 5 on shelf 3, column 3", "shift+down")
  expect status_of(tab, 5) == "Cue 96: missed"
  tab.click("Undo")
  tab.click("Take it away")
  tab.click("Put a pan on shelf 3, column 3")
  expect status_of(tab, 5) == "No cue"
  for _ in 0..2 { tab.click("Undo") }
  expect status_of(tab, 5) == "Cue 96: met"
}

test "keeping a cue and removing it are each a step of Undo" {
  tab = open_tab("/")
  give_cue(tab, 5, 96)
  tab.press_in("Remove the cue", "enter")
  expect tab.is_focused(css(".cue")) and status_of(tab, 5) == "No cue"
  tab.click("Undo")
  expect status_of(tab, 5) == "Cue 96: met"
  tab.click("Undo")
  expect status_of(tab, 5) == "No cue" and tab.is_disabled("Undo")
}

test "a cue that's after the repeat is kept and missed, and the settings say why" {
  tab = open_tab("/")
  why = css(".cue p", text: "Beat 96 never comes, since the piece repeats after beat 95.")
  give_cue(tab, 5, 96)
  repeat_after(tab, "95")
  expect status_of(tab, 5) == "Cue 96: missed" and tab.is_visible(why)
  expect tab.count(css(".cue button")) == 1 and tab.is_visible("Remove the cue")

  repeat_after(tab, "96")
  expect status_of(tab, 5) == "Cue 96: met" and not tab.is_visible(why)
  tab.click("Hear it")
  expect counter(tab) == "Beat 88 of 96"

  // Eight beats take 2.86 seconds.
  wait(3s)
  expect counter(tab) == "Beat 96 of 96" and is_tipping(tab, 5)
}
