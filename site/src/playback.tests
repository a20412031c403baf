import test_tabs { css, open_tab, wait }
import ./layout { Metal }
import ./page_helpers { FakeSpeaker, counter, give_cue, is_tipping, play_beats }
import ./score { Voice }

with test_tabs, Speaker = FakeSpeaker {}

test "each beat's drips reach the speaker, at the chosen tempo" {
  tab = open_tab("/")
  tab.type("Tempo", "120")
  tab.click("Let it rain")
  wait(1.2s)
  heard = Speaker.play_beat.calls.map(call => call.args.sounds.map(sound => sound.voice))
  expected: List<List<Voice>> = [[], [:ring(:copper, 74.0)], [:ring(:brass, 86.0)]]
  expect heard == expected
  expect Speaker.play_beat.calls.all(call => call.args.seconds == 0.5)
}

test "the rain is heard only while it plays" {
  tab = open_tab("/")
  tab.type("Volume", "50")
  tab.click("Let it rain")
  tab.type("Rain", "25")
  tab.click("Pause")
  levels = Speaker.set_levels.calls.map(call => (call.args.volume, call.args.rain))
  expect levels == [(0.8, 0.0), (0.5, 0.0), (0.5, 0.5), (0.5, 0.25), (0.5, 0.0)]
}

test "the music goes on in a hidden tab" {
  tab = open_tab("/")
  tab.type("Tempo", "60")
  tab.click("Let it rain")
  tab.hide()
  wait(5.5s)
  expect Speaker.play_beat.calls.size == 6
}

test "a clicked pan sounds its note, but not while the rain plays" {
  tab = open_tab("/")
  tab.click("Pan 1 on shelf 1, column 2")
  tab.click("Let it rain")
  tab.click("Pan 2 on shelf 1, column 4")
  expect Speaker.play_now.calls.map(call => call.args.sound.voice) == [:ring(:copper, 74.0)]
}

test "another tuning changes the notes that are heard" {
  tab = open_tab("/")
  tab.type("Tuning", "Minor scale")
  play_beats(tab, 4)

  // Pan 4 is on the second step of the scale, which goes from E to F.
  expect Speaker.play_beat.calls[3].args.sounds.any(sound => sound.voice == :ring(:brass, 77.0))
}

test "a pan is sounded with its water, when it's clicked or gets another voice or note" {
  tab = open_tab("/?attic=60-major-h0.1.0-p1.0.0.copper.8.100.down")
  play_beats(tab, 5)
  tab.click("Pan 1 on shelf 1, column 1")
  tab.click("Left")
  tab.click("Brass")
  tab.type("Tipping point", "90")
  tab.type("Size", "64")
  expected: List<Voice> = [:ring(:copper, 76.0), :ring(:brass, 81.0), :ring(:brass, 64.0)]
  expect Speaker.play_now.calls.map(call => call.args.sound.voice) == expected
}

test "a pan that tips at a fifth full sinks four steps on the way" {
  tab = open_tab("/")
  tab.click("Select pan 4")
  summary = tab.texts(css(".summary"))
  play_beats(tab, 52)
  var heard = List<(Int, F64)>()
  for i, call in Speaker.play_beat.calls {
    for sound in call.args.sounds {
      if sound.column == 7 and sound.voice is :ring(_, pitch) { heard.push((i + 1, pitch)) }
    }
  }

  // These are E5, D5, D5, B4, B4, A4 and F♯4.
  expect heard
    == [(4, 76.0), (12, 74.0), (20, 74.0), (28, 71.0), (36, 71.0), (44, 69.0), (52, 66.0)]
  expect summary == ["Sinks from E5 to F♯4, then spills in pan 6. It has 0 drops in it."]
  expect is_tipping(tab, 4)
  expect tab.texts(css("[data-pan='4'] .note")) == ["E5"]
}

fn voices_played() -> List<Voice> {
  Speaker.play_beat.calls.flat_map(call => call.args.sounds.map(sound => sound.voice))
}

fn pitches_rung(metal: Metal) -> List<F64> {
  voices_played().filter_map(voice => {
    if voice is :ring(rung, pitch) and rung == metal { pitch } else { none }
  })
}

test "a splash past the tipping point runs down four steps, and has its chord there" {
  tab = open_tab("/?attic=60-major-h0.1.0-p1.0.0.tin.16.100.down-p2.1.0.iron.64.10.down")
  expect tab.texts(css("[data-pan='2'] .note")) == ["E3"]
  play_beats(tab, 18)

  // E3 is 52, and F♯2 is 42. The tin pan tips at its brim, so it sinks at every fourth drop.
  expect pitches_rung(:iron) == [54.0, 52.0, 50.0, 47.0, 45.0, 42.0]
  expect voices_played().filter(it => it is :swell(_)) == [:swell(54.0), :swell(62.0), :swell(71.0)]
  expect pitches_rung(:tin).map(it => it.to_fixed(0)).join(" ")
    == "88 88 88 86 86 86 86 83 83 83 83 81 81 81 81 78 88"
}

test "an untuned pan slides evenly down to its tipping point" {
  tab = open_tab("/?attic=60-untuned-h0.1.0-p1.0.0.copper.16.50.down")
  tab.click("Pan 1 on shelf 1, column 1")
  :ring(_, empty) = Speaker.play_now.calls[0].args.sound.voice else panic("a tap is a ring")
  play_beats(tab, 9)
  expect pitches_rung(:copper).map(it => (empty - it).to_fixed(3))
    == ["1.200", "2.400", "3.600", "4.800", "6.000", "7.200", "8.400", "9.600"]
}

test "a new tipping point moves a wet pan's note, in its label and when it's tapped" {
  tab = open_tab("/?attic=60-major-h0.1.0-p1.0.0.copper.8.100.down")
  play_beats(tab, 5)
  tab.click("Pan 1 on shelf 1, column 1")
  tab.type("Tipping point", "50")
  expected: List<Voice> = [:ring(:copper, 76.0), :ring(:copper, 71.0)]
  expect Speaker.play_now.calls.map(call => call.args.sound.voice) == expected
  expect tab.texts(css(".note")) == ["B4"]
}

test "Hear it plays at once from eight beats before the cue, or from beat 1" {
  tab = open_tab("/")
  tab.type("Tempo", "60")
  for (cue, first) in [(512, 504), (1, 1), (5, 1), (9, 1), (10, 2), (97, 89)] {
    give_cue(tab, 7, cue)
    played = Speaker.play_beat.calls.size
    tab.click("Hear it")
    expect counter(tab) == "Beat {first}" and tab.is_visible("Pause")
    wait(1.5s)
    expect counter(tab) == "Beat {first + 1}"
    expect Speaker.play_beat.calls.size == played + 2
  }
}

test "Hear it leaves the water and the notes just as listening from the start does" {
  (listened, skipped) = (open_tab("/"), open_tab("/", browser: "other"))
  for tab in [listened, skipped] { give_cue(tab, 5, 48) }
  play_beats(listened, 48)
  heard = Speaker.play_beat.calls.map(call => call.args.sounds)[39..].list()

  play_beats(skipped, 19)
  skipped.click("Hear it")
  expect skipped.count(css(".tipping")) == 0
  play_beats(skipped, 8)
  expect Speaker.play_beat.calls.map(call => call.args.sounds)[48 + 19..] == heard
  expect Speaker.play_now.calls.is_empty() and skipped.screen() == listened.screen()

  // The last step of Undo is still the cue.
  skipped.click("Undo")
  expect skipped.is_visible("No cue") and counter(skipped) == "Beat 48"
}

test "the counter goes up to the repeat, and then round, with no pan left ringing or tipping" {
  tab = open_tab("/?attic=60-major-h0.2.0-p1.0.0.tin.4.100.down-r8")
  expect counter(tab) == "Beat 0 of 8"
  for _ in 0..2 {
    play_beats(tab, 1)
    expect counter(tab) == "Beat 1 of 8" and tab.count(css(".ring, .tipping")) == 0
    play_beats(tab, 7)
    expect counter(tab) == "Beat 8 of 8" and tab.count(css(".ring, .tipping")) == 2
  }
}
