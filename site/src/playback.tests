import test_tabs { open_tab, wait }
import ./score { Sound, Voice }

type FakeSpeaker {}

FakeSpeaker is Speaker {
  fn play_beat(self, _sounds: [Sound], _seconds: F64) {}
  fn play_now(self, _sound: Sound) {}
  fn set_levels(self, _volume: F64, _rain: F64) {}
}

with test_tabs, Speaker = FakeSpeaker {}

test "each beat's drips reach the speaker, at the chosen tempo and tuning" {
  tab = open_tab("/")
  tab.type("Tempo", "120")
  tab.type("Tuning", "Minor scale")
  tab.click("Let it rain")
  wait(1.2s)
  heard = Speaker.play_beat.calls.map(call => call.args.sounds.map(sound => sound.voice))
  expected: List<List<Voice>> = [[], [:ring(:copper, 74.0)], [:ring(:brass, 86.0)]]
  expect heard == expected
  expect Speaker.play_beat.calls.all(call => call.args.seconds == 0.5)
}

test "the rain is heard only while it plays" {
  tab = open_tab("/")
  tab.type("Volume", "50")
  tab.click("Let it rain")
  tab.type("Rain", "25")
  tab.click("Pause")
  levels = Speaker.set_levels.calls.map(call => (call.args.volume, call.args.rain))
  expect levels == [(0.8, 0.0), (0.5, 0.0), (0.5, 0.5), (0.5, 0.25), (0.5, 0.0)]
}
