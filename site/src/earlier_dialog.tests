import test_tabs { BrowserTab, css, open_tab, role }
import ./page_helpers { FakeSpeaker, code_shown, pick_attic }
import ./speaker { Speaker }

with test_tabs, Speaker = FakeSpeaker {}

fn label(title: Str) -> Text { "{title}: 4 holes, 8 pans" }
fn labels(numbers: [Int]) -> List<Text> { numbers.map(number => label("Your attic {number}")) }

// Puts aside a copy of Evening shower at each of these tempos.
fn put_aside(tab: BrowserTab, tempos: [Int]) {
  for tempo in tempos {
    tab.type("Tempo", "{tempo}")
    pick_attic(tab, "Evening shower")
  }
}

fn open_list(tab: BrowserTab) { pick_attic(tab, "Name or delete your attics…") }
fn listed(tab: BrowserTab) -> List<Text> { tab.texts(css("dialog .label")) }

fn in_menu(tab: BrowserTab) -> List<Text> {
  tab.click("Attics")
  own = tab.texts(role(:menuitem)).filter(it => it.contains(": "))
  tab.press("escape")
  own
}

fn rename(tab: BrowserTab, title: Str, name: Str) {
  tab.click("Rename {label(title)}")
  tab.type("Name", name)
  tab.click("Save")
}

fn tempo_of(tab: BrowserTab, title: Str) -> Text {
  pick_attic(tab, label(title))
  tab.value("Tempo")
}

test "a name shows in other tabs and after a reload, but not in a link" {
  (tab, other) = (open_tab("/"), open_tab("/"))
  put_aside(tab, [100, 110])
  pick_attic(tab, label("Your attic 2"))
  link = code_shown(tab)
  open_list(tab)
  rename(tab, "Your attic 2", "  Slow tin  ")
  tab.reload()
  for it in [tab, other] {
    expect in_menu(it) == [label("Your attic 1"), label("Slow tin")]
  }

  expect tempo_of(tab, "Slow tin") == "110" and code_shown(tab) == link
}

test "a long name is refused with the reason, and a blank one brings back the number" {
  tab = open_tab("/")
  put_aside(tab, [100])
  open_list(tab)
  rename(tab, "Your attic 1", "Slow tin")
  rename(tab, "Slow tin", "a".repeat(41))
  expect tab.is_visible("That's too long. A name can have up to 40 characters.")
  tab.click("Cancel")
  expect listed(tab) == ["Slow tin: 4 holes, 8 pans"]
  rename(tab, "Slow tin", " ")
  expect listed(tab) == labels([1])
}

test "a list from before there were names has the same labels, and can be named" {
  tab = open_tab("/")
  tab.store(:local, "earlier-attics", `{"codes":["70-major","80-dorian","90-minor-h1.4.0"]}`)
  tab.reload()
  expect in_menu(tab) == ["Your attic 1: 0 holes, 0 pans", "Your attic 2: 1 hole, 0 pans"]
  open_list(tab)
  tab.click("Rename Your attic 2: 1 hole, 0 pans")
  tab.type("Name", "Drip")
  tab.press("enter")
  tab.reload()
  pick_attic(tab, "Drip: 1 hole, 0 pans")
  expect tab.value("Tempo") == "90"
  expect (tab.stored(:local, "earlier-attics") else "").contains("80-dorian")
}
