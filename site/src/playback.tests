import test_tabs { css, open_tab, wait }
import ./page_helpers { FakeSpeaker, play_beats }
import ./score { Voice }

with test_tabs, Speaker = FakeSpeaker {}

test "each beat's drips reach the speaker, at the chosen tempo" {
  tab = open_tab("/")
  tab.type("Tempo", "120")
  tab.click("Let it rain")
  wait(1.2s)
  heard = Speaker.play_beat.calls.map(call => call.args.sounds.map(sound => sound.voice))
  expected: List<List<Voice>> = [[], [:ring(:copper, 74.0)], [:ring(:brass, 86.0)]]
  expect heard == expected
  expect Speaker.play_beat.calls.all(call => call.args.seconds == 0.5)
}

test "the rain is heard only while it plays" {
  tab = open_tab("/")
  tab.type("Volume", "50")
  tab.click("Let it rain")
  tab.type("Rain", "25")
  tab.click("Pause")
  levels = Speaker.set_levels.calls.map(call => (call.args.volume, call.args.rain))
  expect levels == [(0.8, 0.0), (0.5, 0.0), (0.5, 0.5), (0.5, 0.25), (0.5, 0.0)]
}

test "the music goes on in a hidden tab" {
  tab = open_tab("/")
  tab.type("Tempo", "60")
  tab.click("Let it rain")
  tab.hide()
  wait(5.5s)
  expect Speaker.play_beat.calls.size == 6
}

test "a clicked pan sounds its note, but not while the rain plays" {
  tab = open_tab("/")
  tab.click("Pan 1 on shelf 1, column 2")
  tab.click("Let it rain")
  tab.click("Pan 2 on shelf 1, column 4")
  expect Speaker.play_now.calls.map(call => call.args.sound.voice) == [:ring(:copper, 74.0)]
}

test "another tuning changes the notes that are heard" {
  tab = open_tab("/")
  tab.type("Tuning", "Minor scale")
  for _ in 0..4 { tab.click("Play one beat") }

  // Pan 4 is on the second step of the scale, which goes from E to F.
  expect Speaker.play_beat.calls[3].args.sounds.any(sound => sound.voice == :ring(:brass, 77.0))
}

test "a pan is sounded with its water, when it's clicked or gets another voice or note" {
  tab = open_tab("/?attic=60-major-h0.1.0-p1.0.0.copper.8.100.down")
  play_beats(tab, 5)
  tab.click("Pan 1 on shelf 1, column 1")
  tab.click("Left")
  tab.click("Brass")
  tab.type("Tipping point", "90")
  tab.type("Size", "64")
  expected: List<Voice> = [:ring(:copper, 76.0), :ring(:brass, 81.0), :ring(:brass, 64.0)]
  expect Speaker.play_now.calls.map(call => call.args.sound.voice) == expected
}

test "a pan that tips at a fifth full sinks four steps on the way" {
  tab = open_tab("/")
  tab.click("Select pan 4")
  summary = tab.texts(css(".summary"))
  play_beats(tab, 52)
  var heard = List<(Int, F64)>()
  for i, call in Speaker.play_beat.calls {
    for sound in call.args.sounds {
      if sound.column == 7 and sound.voice is :ring(_, pitch) { heard.push((i + 1, pitch)) }
    }
  }

  // These are E5, D5, D5, B4, B4, A4 and F♯4.
  expect heard
    == [(4, 76.0), (12, 74.0), (20, 74.0), (28, 71.0), (36, 71.0), (44, 69.0), (52, 66.0)]
  expect summary == ["Sinks from E5 to F♯4, then spills in pan 6. It has 0 drops in it."]
  expect tab.count(css("[data-pan='4'] .tipping")) == 1
  expect tab.texts(css("[data-pan='4'] .note")) == ["E5"]
}
