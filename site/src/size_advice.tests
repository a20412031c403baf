import random
import test_tabs { BrowserTab, css, open_tab, wait }
import ./attic { Attic }
import ./helpers { attic_after, layout_of, pan_on, with_repeat }
import ./layout { Hole, PanNumber, PanSize }
import ./page_helpers {
  FakeSpeaker, advice, code_shown, counter, cue_statuses, give_cue, is_tipping, next_spill,
  play_beats, repeat_after, store_code, stored_code, tally,
}
import ./piece { Piece }
import ./piece_code { encode }
import ./speaker { Speaker }

with test_tabs, Speaker = FakeSpeaker {}

// Drips reach pan 2 on every third beat, and it tips when it's three quarters full.
const second_pan = "Select pan 2"

test "a suggested size tips the pan on the chosen beat" {
  tab = open_tab("/")
  tab.click(second_pan)
  tab.type("Tip it on beat", "30")
  expect advice(tab) == ["At size 13, it would tip on beat 30.", "Use size 13"]
  tab.click("Use size 13")
  expect tab.value("Size") == "13"
  expect advice(tab) == ["At this size, it will tip on beat 30."]

  tab.type("Tempo", "60")
  tab.click("Let it rain")
  wait(28.5s)
  expect not is_tipping(tab, 2)
  wait(1s)
  expect counter(tab) == "Beat 30" and is_tipping(tab, 2)
  expect tab.is_visible("Beat 30 has been played. Choose a later one, or start over.")
}

test "a suggestion keeps up with a pan that tips while the listener waits" {
  tab = open_tab("/")
  tab.click(second_pan)
  tab.type("Tip it on beat", "30")
  tab.type("Tempo", "60")
  tab.click("Let it rain")
  wait(19.5s)

  // It emptied on beat 18, so only four more drips will have come.
  tab.click("Use size 5")
  expect next_spill(tab, 2) == "beat 30"
}

test "the page says when it found no size, and offers beats that work" {
  tab = open_tab("/")
  tab.click(second_pan)
  tab.type("Tip it on beat", "31")
  expect advice(tab) == ["Found no size that tips on beat 31.", "Try beat 30", "Try beat 33"]
  tab.click("Try beat 33")
  expect advice(tab) == ["At size 14, it would tip on beat 33.", "Use size 14"]

  tab.press_in("Hole over column 4", "delete")
  expect advice(tab)
    == ["Found no size that tips on beat 33.", "Too little water reaches this pan."]
}

test "a beat that makes no sense gets an explanation" {
  tab = open_tab("/")
  tab.click(second_pan)
  for nonsense in ["soon", "2.5", "0", "-3"] {
    tab.type("Tip it on beat", nonsense)
    expect advice(tab) == ["A beat is a whole number, from 1 up."]
  }

  for distant in ["513", "9223372036854775807"] {
    tab.type("Tip it on beat", distant)
    expect advice(tab) == ["That's too far off. Choose one of the next 512 beats."]
  }
}

test "a click on the timeline aims that lane's pan, at a beat close by that works" {
  tab = open_tab("/")
  lane = css("[data-lane='2'] svg")

  // The middle is beat 64, and the nearest drip lands on beat 63.
  tab.click(lane)
  expect tab.is_visible("Pan 2") and tab.value("Tip it on beat") == "63"
  expect tab.attribute(css("[data-lane='2'] .wanted"), "d") == "M63 0V20"
  expect (tab.attribute(css("[data-lane='2'] .reachable"), "d") else "").starts_with(
    "M9 15V20M12 15V20"
  )
}

test "late in a piece, sizes are offered for just the next 512 beats" {
  set_time_limit(120s)

  // Drips land on beats 8, 24, 40 and so on. The 38th lands on beat 600.
  tab = open_tab("/?attic=60-major-h0.16.6-p1.0.0.tin.64.100.down")
  tab.click("Let it rain")
  wait(599.5s)
  tab.click("Pause")
  tab.click("Select pan 1")
  for (beat, words) in [
    (600, "Beat 600 has been played. Choose a later one, or start over."),
    (601, "At size 38, it would tip on beat 601. Use size 38"),
    (602, "Found no size that tips on beat 602. Try beat 601 Try beat 616"),
    (1113, "That's too far off. Choose one of the next 512 beats."),
    (
      1112,
      "At size 32, it would tip on beat 1112. It also tips once before then, on beat 601. Use size 32",
    ),
  ] {
    tab.type("Tip it on beat", "{beat}")
    expect advice(tab).join(" ") == words
  }

  // It's too full for that size, so it empties at once, and then takes 32 drips.
  tab.click("Use size 32")
  tab.click("Let it rain")
  wait(510.5s)
  expect tab.texts(css(".lane .next")) == ["beat 1112"]
  expect advice(tab) == ["At this size, it will tip on beat 1112."]
  expect tally(tab) == ["70", "1", "31", "38"]
  wait(1s)
  expect counter(tab) == "Beat 1112" and tally(tab) == ["70", "32", "0", "38"]
}

test "taking a suggestion changes the pan's size, and nothing else" {
  tab = open_tab("/?attic=90-minor-h3.2.0-p7.1.3.tin.24.50.left-p2.3.2.iron.9.100.down")
  play_beats(tab, 5)
  tab.click("Select pan 7")
  tab.type("Tip it on beat", "11")

  // The offer follows a change that's made while it shows. Five drips land by beat 11.
  expect tab.is_visible("Use size 10")
  tab.type("Tipping point", "25")
  tab.click("Use size 20")
  expect stored_code(tab) == "90-minor-h3.2.0-p7.1.3.tin.20.25.left-p2.3.2.iron.9.100.down"
}

test "a pan that's slow to get water is still offered the beats that it can reach" {
  // Pan 1 takes 30 drips, so nothing reaches pan 2 until beat 467.
  tab = open_tab("/?attic=60-major-h0.16.0-p1.0.0.tin.30.100.down-p2.1.0.tin.64.100.down")
  tab.click("Select pan 2")
  tab.type("Tip it on beat", "20")
  expect advice(tab) == ["Found no size that tips on beat 20.", "Try beat 467"]
}

test "the advice says when the pan also tips earlier, until those spills have been played" {
  set_time_limit(120s)
  tab = open_tab("/")
  tab.click(second_pan)
  tab.type("Tip it on beat", "300")
  three_times = "It also tips 3 times before then, first on beat 75."
  expect advice(tab) == ["At size 33, it would tip on beat 300.", three_times, "Use size 33"]

  tab.click("Use size 33")
  will_tip = "At this size, it will tip on beat 300."
  expect advice(tab) == [will_tip, three_times]

  tab.type("Tempo", "60")
  tab.click("Let it rain")
  for (time, beat) in [(149.5s, 150), (74s, 224)] {
    wait(time)
    expect counter(tab) == "Beat {beat}"
    expect advice(tab) == [will_tip, "It also tips once before then, on beat 225."]
  }

  wait(1s)
  expect advice(tab) == [will_tip]
}

test "the advice says which met cues its size would miss, and the size can still be used" {
  tab = open_tab("/")
  for (number, beat) in [(3, 34), (5, 96), (7, 97), (8, 128)] { give_cue(tab, number, beat) }
  expect cue_statuses(tab) == ["Cue 34: met", "Cue 96: met", "Cue 97: met", "Cue 128: missed"]
  tab.click(second_pan)
  tab.type("Tip it on beat", "30")
  offer = "At size 13, it would tip on beat 30."
  expect advice(tab) == [offer, "That would miss the cues of pans 5 and 7.", "Use size 13"]
  tab.click("Use size 13")
  expect advice(tab) == ["At this size, it will tip on beat 30."]
  expect cue_statuses(tab) == ["Cue 34: met", "Cue 96: missed", "Cue 97: missed", "Cue 128: missed"]
}

test "the advice names one cue or several, in order, and the pan's own among them" {
  tab = open_tab("/")
  for (number, beat, warning) in [
    (3, 34, ""),
    (5, 96, "That would miss the cue of pan 5."),
    (2, 18, "That would miss the cues of pans 2 and 5."),
    (7, 97, "That would miss the cues of pans 2, 5 and 7."),
  ] {
    give_cue(tab, number, beat)
    tab.click(second_pan)
    tab.type("Tip it on beat", "30")
    expect advice(tab)[1..].join("") == "{warning}Use size 13"
  }
}

test "no size and no nearby beat is offered after the repeat" {
  tab = open_tab("/")
  repeat_after(tab, "31")
  tab.click(second_pan)
  for beat in [33, 600] {
    tab.type("Tip it on beat", "{beat}")
    expect advice(tab) == ["Beat {beat} never comes, since the piece repeats after beat 31."]
  }

  tab.type("Tip it on beat", "31")
  expect advice(tab) == ["Found no size that tips on beat 31.", "Try beat 30"]
  tab.click("Select pan 8")
  expect tab.is_visible("Too little water reaches this pan before the repeat.")

  tab.click(second_pan)
  tab.type("Tip it on beat", "33")
  repeat_after(tab, "33")
  tab.click("Use size 14")
  play_beats(tab, 33)
  expect is_tipping(tab, 2)
}

fn advice_for(tab: BrowserTab, beat: Int) -> List<Text> {
  tab.type("Tip it on beat", "{beat}")
  advice(tab)
}

fn open_halfway_round() -> BrowserTab {
  tab = open_tab("/")
  repeat_after(tab, "40")
  play_beats(tab, 20)
  tab.click(second_pan)
  tab
}

const just_this_time = "That's for this time round only."

test "a size that works just this time round says so, beside one for the later times" {
  tab = open_halfway_round()
  this_time: List<Text> = ["At size 5, it would tip on beat 30.", just_this_time, "Use size 5"]
  next_time = "From next time round, size 13 would tip on beat 30."
  expect advice_for(tab, 30) == this_time + [next_time, "Use size 13"]
  tab.click("Use size 13")
  expect advice(tab) == this_time + [next_time]

  // It last tipped on beat 18, and keeps all seven of the drips that land from then until beat 40.
  play_beats(tab, 20)
  expect tab.has_text(css(".summary"), "It has 7 drops in it.")
  play_beats(tab, 29)
  expect not is_tipping(tab, 2)
  expect advice(tab) == ["At this size, it will tip on beat 30."]
  play_beats(tab, 1)
  expect counter(tab) == "Beat 30 of 40" and is_tipping(tab, 2)
}

test "a beat that has passed gets a size for next time round, while there's a repeat" {
  tab = open_halfway_round()
  expect advice_for(tab, 36) == ["At this size, it will tip on beat 36."]
  play_beats(tab, 5)
  expect advice_for(tab, 21) == ["From next time round, size 9 would tip on beat 21.", "Use size 9"]
  expect advice_for(tab, 22) == ["Found no size that tips on beat 22."]
  repeat_after(tab, "")
  expect advice_for(tab, 21) == ["Beat 21 has been played. Choose a later one, or start over."]
}

test "a beat that has a size for just one time round says which, and what else it found" {
  tab = open_halfway_round()
  expect advice_for(tab, 24) == [
    "Found no size that tips on beat 24.",
    "Try beat 27",
    "From next time round, size 10 would tip on beat 24.",
    "Use size 10",
  ]

  tab.click("Select pan 1")
  expect advice_for(tab, 21) == [
    "At size 10, it would tip on beat 21.",
    just_this_time,
    "Use size 10",
    "Found no size that tips on beat 21 from next time round.",
  ]
}

test "past the repeat, the advice is only for next time round" {
  tab = open_tab("/")
  play_beats(tab, 50)
  repeat_after(tab, "32")
  tab.click(second_pan)
  expect advice_for(tab, 18) == ["From next time round, size 8 would tip on beat 18."]
  expect advice_for(tab, 33) == ["Beat 33 never comes, since the piece repeats after beat 32."]
}

test "the advice warns of cues that are missed only because they're after the repeat" {
  tab = open_tab("/")
  repeat_after(tab, "40")
  for (number, beat) in [(2, 54), (5, 48)] { give_cue(tab, number, beat) }
  expect cue_statuses(tab) == ["Cue 54: missed", "Cue 48: missed"]
  tab.click(second_pan)
  expect advice_for(tab, 30) == [
    "At size 13, it would tip on beat 30.",
    "That would miss the cues of pans 2 and 5.",
    "Use size 13",
  ]
}

// The model follows README.md's rules for the size advice, and shares no code with the page's
// search. It resizes a pan now, and plays on through going round. `this_time` and `next_time` have
// the beats on which the pan then tips.
data Outcome { size: Int, this_time: List<Int> = [], next_time: List<Int> = [] }

fn outcome_of(attic: Attic, number: PanNumber, size: PanSize, repeat: Int) -> Outcome {
  var future = attic, outcome = Outcome { size }
  future.rearrange(attic.layout.with_size(number, size))
  to_go = max(repeat - attic.beat, 0)
  for played in 0..to_go + repeat {
    if not future.play().spills.any(spill => spill.pan == number) { continue }
    edit tips = if played < to_go { outcome.this_time } else { outcome.next_time }
    tips.push(future.beat)
  }

  outcome
}

fn best_of(outcomes: [Outcome], own: Int, beat: Int, tips: fn(Outcome) -> List<Int>) -> Outcome? {
  outcomes.filter(it => tips(it).has(beat)).min_by(it => {
    (it.size != own, tips(it).count(tip => tip < beat), (it.size - own).abs())
  })
}

fn lines_under_offer(size: Int, own: Int, tips: [Int], beat: Int) -> List<Text> {
  earlier = tips.filter(tip => tip < beat)
  var lines: List<Text> = match earlier {
    [] => []
    [only] => ["It also tips once before then, on beat {only}."]
    [first, ..] => ["It also tips {earlier.size} times before then, first on beat {first}."]
  }

  if size != own { lines.push("Use size {size}") }
  lines
}

// Returns the advice, and what kind of case it is.
fn model_advice(outcomes: [Outcome], own: Int, now: Int, beat: Int) -> (List<Text>, Text) {
  none_found = "Found no size that tips on beat {beat}"
  var lines = List<Text>(), kind: Text = if beat <= now { "passed" } else { "none" }
  if best_of(outcomes, own, beat, it => it.this_time) is some(best) {
    offer = if best.size == own { "At this size, it will" } else { "At size {best.size}, it would" }
    lines.push("{offer} tip on beat {beat}.")
    under = lines_under_offer(best.size, own, best.this_time, beat)
    if best.next_time.has(beat) { return (lines + under, "every time") }
    lines.push(just_this_time)
    lines += under
    kind = "once"
  } else if beat > now {
    lines.push("{none_found}.")
  }

  if best_of(outcomes, own, beat, it => it.next_time) is some(best) {
    lines.push("From next time round, size {best.size} would tip on beat {beat}.")
    return (lines + lines_under_offer(best.size, own, best.next_time, beat), "{kind}, then some")
  }

  if kind == "once" { lines.push("{none_found} from next time round.") }
  if kind == "passed" { lines.push("{none_found}.") }
  (lines, "{kind}, then none")
}

test "with a repeat, the advice for each beat is what playing every size round shows" {
  set_time_limit(120s)
  var dice = random.new(each(0..2)), kinds = Set<Text>()
  tab = open_tab("/")
  for _ in 0..10 {
    gap = 1 + dice.below(3)
    pans = [pan_on(0, 0, 4 + dice.below(3)), pan_on(1, 0, 4 + dice.below(12))]
    layout = layout_of([(0, Hole { gap, delay: dice.below(gap) })], pans)
    store_code(tab, encode(Piece { layout }))
    tab.click("Start over")

    // The repeat is set late, so it may have passed already.
    (now, repeat) = (dice.below(20), 12 + dice.below(12))
    play_beats(tab, now)
    repeat_after(tab, "{repeat}")
    var attic = attic_after(now, layout)
    attic.rearrange(with_repeat(layout, repeat))
    for number, pan in layout.pans {
      tab.click("Select pan {number}")
      outcomes = List.filled_by(61, i => outcome_of(attic, number, i + 4, repeat))
      for beat in 1..=repeat {
        (lines, kind) = model_advice(outcomes, pan.size, now, beat)
        shown = advice_for(tab, beat)
        expect shown.filter(it => not it.starts_with("Try ") and not it.starts_with("Too "))
          == lines
        kinds.add(kind)
      }
    }
  }

  expect kinds.size == 7
}

test "next time round's size warns of the cues that it would miss, after the repeat too" {
  tab = open_halfway_round()
  for (number, beat) in [(7, 97), (2, 18)] { give_cue(tab, number, beat) }
  expect advice_for(tab, 18) == ["From next time round, size 8 would tip on beat 18."]
  expect advice_for(tab, 30) == [
    "At size 5, it would tip on beat 30.",
    just_this_time,
    "That would miss the cue of pan 2.",
    "Use size 5",
    "From next time round, size 13 would tip on beat 30.",
    "That would miss the cues of pans 2 and 7.",
    "Use size 13",
  ]

  before = code_shown(tab)
  tab.click("Use size 13")
  expect code_shown(tab) == before.replace("brass.8.", "brass.13.")
    and counter(tab) == "Beat 20 of 40"
  tab.click("Undo")
  expect code_shown(tab) == before
}

test "next time round's button keeps the focus while the beat passes" {
  tab = open_halfway_round()
  tab.type("Tip it on beat", "30")
  tab.focus("Use size 13")
  for _ in 0..12 { tab.press("n") }
  expect counter(tab) == "Beat 32 of 40" and tab.is_focused("Use size 13")
}
