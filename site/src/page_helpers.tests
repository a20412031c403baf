import test_tabs { BrowserTab }
import ./score { Sound }
import ./speaker { Speaker }

// With this in place of the browser's sound, a test doesn't need Chromium to play beats.
pub data FakeSpeaker {}

pub FakeSpeaker is Speaker {
  fn play_beat(self, _sounds: [Sound], _seconds: F64) {}
  fn play_now(self, _sound: Sound) {}
  fn set_levels(self, _volume: F64, _rain: F64) {}
}

pub fn play_beats(tab: BrowserTab, count: Int) {
  for _ in 0..count { tab.click("Play one beat") }
}

pub fn pick_attic(tab: BrowserTab, label: Str) {
  tab.click("Attics")
  tab.click(label)
}

pub fn code_shown(tab: BrowserTab) -> Text {
  tab.click("Copy a link")
  (tab.copied() else "").cut('=').1 else panic("no link was copied")
}

pub fn open_list(tab: BrowserTab) { pick_attic(tab, "Name or delete your attics…") }

pub fn delete_attic(tab: BrowserTab, label: Str) {
  open_list(tab)
  for button in ["Delete {label}", "Delete", "Close"] { tab.click(button) }
}

pub fn give_cue(tab: BrowserTab, number: Int, beat: Int) {
  tab.click("Select pan {number}")
  tab.type("Tip it on beat", "{beat}")
  tab.click("Keep as a cue")
}

pub fn repeat_after(tab: BrowserTab, typed: Str) {
  tab.type("Repeat after beat", typed)
  tab.press("enter")
}
