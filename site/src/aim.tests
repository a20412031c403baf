import test_tabs { BrowserTab, css, open_tab, wait }
import ./page_helpers { FakeSpeaker, give_cue, play_beats, repeat_after }
import ./speaker { Speaker }

with test_tabs, Speaker = FakeSpeaker {}

// Drips reach pan 2 on every third beat, and it tips when it's three quarters full.
const second_pan = "Select pan 2"

test "a suggested size tips the pan on the chosen beat" {
  tab = open_tab("/")
  tab.click(second_pan)
  tab.type("Tip it on beat", "30")
  expect tab.texts(css(".advice p")) == ["At size 13, it would tip on beat 30."]
  tab.click("Use size 13")
  expect tab.value("Size") == "13"
  expect tab.texts(css(".advice p")) == ["At this size, it will tip on beat 30."]

  tab.type("Tempo", "60")
  tab.click("Let it rain")
  wait(28.5s)
  expect tab.count(css("[data-pan='2'] .tipping")) == 0
  wait(1s)
  expect tab.is_visible("Beat 30") and tab.count(css("[data-pan='2'] .tipping")) == 1
  expect tab.is_visible("Beat 30 has been played. Choose a later one, or start over.")
}

test "a suggestion keeps up with a pan that tips while the listener waits" {
  tab = open_tab("/")
  tab.click(second_pan)
  tab.type("Tip it on beat", "30")
  tab.type("Tempo", "60")
  tab.click("Let it rain")
  wait(19.5s)

  // It emptied on beat 18, so only four more drips will have come.
  tab.click("Use size 5")
  expect tab.texts(css("[data-lane='2'] .next")) == ["beat 30"]
}

test "the page says when it found no size, and offers beats that work" {
  tab = open_tab("/")
  tab.click(second_pan)
  tab.type("Tip it on beat", "31")
  expect tab.texts(css(".advice p")) == ["Found no size that tips on beat 31."]
  expect tab.texts(css(".advice button")) == ["Try beat 30", "Try beat 33"]
  tab.click("Try beat 33")
  expect tab.texts(css(".advice button")) == ["Use size 14"]

  tab.press_in("Hole over column 4", "delete")
  expect tab.is_visible("Too little water reaches this pan.")
  expect tab.count(css(".advice button")) == 0
}

test "a beat that makes no sense gets an explanation" {
  tab = open_tab("/")
  tab.click(second_pan)
  for nonsense in ["soon", "2.5", "0", "-3"] {
    tab.type("Tip it on beat", nonsense)
    expect tab.texts(css(".advice p")) == ["A beat is a whole number, from 1 up."]
  }

  for distant in ["513", "9223372036854775807"] {
    tab.type("Tip it on beat", distant)
    expect tab.texts(css(".advice p")) == ["That's too far off. Choose one of the next 512 beats."]
  }
}

test "a click on the timeline aims that lane's pan, at a beat close by that works" {
  tab = open_tab("/")
  lane = css("[data-lane='2'] svg")

  // The middle is beat 64, and the nearest drip lands on beat 63.
  tab.click(lane)
  expect tab.is_visible("Pan 2") and tab.value("Tip it on beat") == "63"
  expect tab.attribute(css("[data-lane='2'] .wanted"), "d") == "M63 0V20"
  expect (tab.attribute(css("[data-lane='2'] .reachable"), "d") else "").starts_with(
    "M9 15V20M12 15V20"
  )
}

test "late in a piece, sizes are offered for just the next 512 beats" {
  set_time_limit(120s)

  // Drips land on beats 8, 24, 40 and so on. The 38th lands on beat 600.
  tab = open_tab("/?attic=60-major-h0.16.6-p1.0.0.tin.64.100.down")
  tab.click("Let it rain")
  wait(599.5s)
  tab.click("Pause")
  tab.click("Select pan 1")
  for (beat, advice) in [
    (600, "Beat 600 has been played. Choose a later one, or start over."),
    (601, "At size 38, it would tip on beat 601."),
    (602, "Found no size that tips on beat 602."),
    (1113, "That's too far off. Choose one of the next 512 beats."),
    (1112, "At size 32, it would tip on beat 1112. It also tips once before then, on beat 601."),
  ] {
    tab.type("Tip it on beat", "{beat}")
    expect tab.texts(css(".advice p")).join(" ") == advice
  }

  // It's too full for that size, so it empties at once, and then takes 32 drips.
  tab.click("Use size 32")
  tab.click("Let it rain")
  wait(510.5s)
  expect tab.texts(css(".lane .next")) == ["beat 1112"]
  expect tab.texts(css(".advice p")) == ["At this size, it will tip on beat 1112."]
  expect tab.texts(css(".tally dd")) == ["70", "1", "31", "38"]
  wait(1s)
  expect tab.is_visible("Beat 1112") and tab.texts(css(".tally dd")) == ["70", "32", "0", "38"]
}

test "taking a suggestion changes the pan's size, and nothing else" {
  tab = open_tab("/?attic=90-minor-h3.2.0-p7.1.3.tin.24.50.left-p2.3.2.iron.9.100.down")
  play_beats(tab, 5)
  tab.click("Select pan 7")
  tab.type("Tip it on beat", "11")

  // The offer follows a change that's made while it shows. Five drips land by beat 11.
  expect tab.is_visible("Use size 10")
  tab.type("Tipping point", "25")
  tab.click("Use size 20")
  expect tab.stored(:local, "attic")
    == `"90-minor-h3.2.0-p7.1.3.tin.20.25.left-p2.3.2.iron.9.100.down"`
}

test "a pan that's slow to get water is still offered the beats that it can reach" {
  // Pan 1 takes 30 drips, so nothing reaches pan 2 until beat 467.
  tab = open_tab("/?attic=60-major-h0.16.0-p1.0.0.tin.30.100.down-p2.1.0.tin.64.100.down")
  tab.click("Select pan 2")
  tab.type("Tip it on beat", "20")
  expect tab.texts(css(".advice button")) == ["Try beat 467"]
}

test "the advice says when the pan also tips earlier, until those spills have been played" {
  set_time_limit(120s)
  tab = open_tab("/")
  tab.click(second_pan)
  tab.type("Tip it on beat", "300")
  three_times = "It also tips 3 times before then, first on beat 75."
  expect tab.texts(css(".advice p")) == ["At size 33, it would tip on beat 300.", three_times]

  tab.click("Use size 33")
  will_tip = "At this size, it will tip on beat 300."
  expect tab.texts(css(".advice p")) == [will_tip, three_times]

  tab.type("Tempo", "60")
  tab.click("Let it rain")
  for (time, beat) in [(149.5s, 150), (74s, 224)] {
    wait(time)
    expect tab.is_visible("Beat {beat}")
    expect tab.texts(css(".advice p")) == [will_tip, "It also tips once before then, on beat 225."]
  }

  wait(1s)
  expect tab.texts(css(".advice p")) == [will_tip]
}

test "the advice says which met cues its size would miss, and the size can still be used" {
  tab = open_tab("/")
  for (number, beat) in [(3, 34), (5, 96), (7, 97), (8, 128)] { give_cue(tab, number, beat) }
  expect tab.texts(css(".lane .cue-status"))
    == ["Cue 34: met", "Cue 96: met", "Cue 97: met", "Cue 128: missed"]
  tab.click(second_pan)
  tab.type("Tip it on beat", "30")
  offer = "At size 13, it would tip on beat 30."
  expect tab.texts(css(".advice p")) == [offer, "That would miss the cues of pans 5 and 7."]
  tab.click("Use size 13")
  expect tab.texts(css(".advice p")) == ["At this size, it will tip on beat 30."]
  expect tab.texts(css(".lane .cue-status"))
    == ["Cue 34: met", "Cue 96: missed", "Cue 97: missed", "Cue 128: missed"]
}

test "the advice names one cue or several, in order, and the pan's own among them" {
  tab = open_tab("/")
  for (number, beat, warning) in [
    (3, 34, ""),
    (5, 96, "That would miss the cue of pan 5."),
    (2, 18, "That would miss the cues of pans 2 and 5."),
    (7, 97, "That would miss the cues of pans 2, 5 and 7."),
  ] {
    give_cue(tab, number, beat)
    tab.click(second_pan)
    tab.type("Tip it on beat", "30")
    expect tab.texts(css(".advice p"))[1..].join("") == warning
  }
}

test "no size and no nearby beat is offered after the repeat" {
  tab = open_tab("/")
  repeat_after(tab, "31")
  tab.click(second_pan)
  for beat in [33, 600] {
    tab.type("Tip it on beat", "{beat}")
    expect tab.texts(css(".advice :is(p, button)"))
      == ["Beat {beat} never comes, since the piece repeats after beat 31."]
  }

  tab.type("Tip it on beat", "31")
  expect tab.texts(css(".advice button")) == ["Try beat 30"]
  tab.click("Select pan 8")
  expect tab.is_visible("Too little water reaches this pan before the repeat.")

  tab.click(second_pan)
  tab.type("Tip it on beat", "33")
  repeat_after(tab, "33")
  tab.click("Use size 14")
  play_beats(tab, 33)
  expect tab.count(css("[data-pan='2'] .tipping")) == 1
}

fn advice(tab: BrowserTab) -> List<Text> { tab.texts(css(".advice :is(p, button)")) }

fn advice_for(tab: BrowserTab, beat: Int) -> List<Text> {
  tab.type("Tip it on beat", "{beat}")
  advice(tab)
}

fn open_halfway_round() -> BrowserTab {
  tab = open_tab("/")
  repeat_after(tab, "40")
  play_beats(tab, 20)
  tab.click(second_pan)
  tab
}

const just_this_time = "That's for this time round only."

test "a size that works just this time round says so, beside one for the later times" {
  tab = open_halfway_round()
  this_time: List<Text> = ["At size 5, it would tip on beat 30.", just_this_time, "Use size 5"]
  next_time = "From next time round, size 13 would tip on beat 30."
  expect advice_for(tab, 30) == this_time + [next_time, "Use size 13"]
  tab.click("Use size 13")
  expect advice(tab) == this_time + [next_time]
  for _ in 0..49 {
    play_beats(tab, 1)
    expect tab.count(css("[data-pan='2'] .tipping")) == 0
  }

  expect advice(tab) == ["At this size, it will tip on beat 30."]
  play_beats(tab, 1)
  expect tab.is_visible("Beat 30 of 40") and tab.count(css("[data-pan='2'] .tipping")) == 1
}

test "a beat that has passed gets a size for next time round, while there's a repeat" {
  tab = open_halfway_round()
  expect advice_for(tab, 36) == ["At this size, it will tip on beat 36."]
  play_beats(tab, 5)
  expect advice_for(tab, 21) == ["From next time round, size 9 would tip on beat 21.", "Use size 9"]
  expect advice_for(tab, 22) == ["Found no size that tips on beat 22."]
  repeat_after(tab, "")
  expect advice_for(tab, 21) == ["Beat 21 has been played. Choose a later one, or start over."]
}
