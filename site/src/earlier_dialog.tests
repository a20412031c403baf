import test_tabs { BrowserTab, css, open_tab, role }
import ./page_helpers {
  FakeSpeaker, code_shown, counter, delete_attic, open_list, pick_attic, play_beats,
}
import ./speaker { Speaker }

with test_tabs, Speaker = FakeSpeaker {}

fn label(title: Str) -> Text { "{title}: 4 holes, 8 pans" }
fn labels(numbers: [Int]) -> List<Text> { numbers.map(number => label("Your attic {number}")) }

// Puts aside a copy of Evening shower at each of these tempos.
fn put_aside(tab: BrowserTab, tempos: [Int]) {
  for tempo in tempos {
    tab.type("Tempo", "{tempo}")
    pick_attic(tab, "Evening shower")
  }
}

fn listed(tab: BrowserTab) -> List<Text> { tab.texts(css("dialog .label")) }

fn in_menu(tab: BrowserTab) -> List<Text> {
  tab.click("Attics")
  own = tab.texts(role(:menuitem)).filter(it => it.contains(": "))
  tab.press("escape")
  own
}

fn rename(tab: BrowserTab, title: Str, name: Str) {
  tab.click("Rename {label(title)}")
  tab.type("Name", name)
  tab.click("Save")
}

fn delete(tab: BrowserTab, title: Str) { delete_attic(tab, label(title)) }

fn tempo_of(tab: BrowserTab, title: Str) -> Text {
  pick_attic(tab, label(title))
  tab.value("Tempo")
}

test "a name shows in other tabs and after a reload, but not in a link" {
  (tab, other) = (open_tab("/"), open_tab("/"))
  put_aside(tab, [100, 110])
  pick_attic(tab, label("Your attic 2"))
  link = code_shown(tab)
  open_list(tab)
  rename(tab, "Your attic 2", "  Slow tin  ")
  tab.reload()
  for it in [tab, other] {
    expect in_menu(it) == [label("Your attic 1"), label("Slow tin")]
  }

  expect tempo_of(tab, "Slow tin") == "110" and code_shown(tab) == link
}

test "a long name is refused with the reason, and a blank one brings back the number" {
  tab = open_tab("/")
  put_aside(tab, [100])
  open_list(tab)
  rename(tab, "Your attic 1", "Slow tin")
  rename(tab, "Slow tin", "a".repeat(41))
  expect tab.is_visible("That's too long. A name can have up to 40 characters.")
  tab.click("Cancel")
  expect listed(tab) == ["Slow tin: 4 holes, 8 pans"]
  rename(tab, "Slow tin", " ")
  expect listed(tab) == labels([1])
}

test "a list from before there were names has the same labels, and can be named" {
  tab = open_tab("/")
  tab.store(:local, "earlier-attics", `{"codes":["70-major","80-dorian","90-minor-h1.4.0"]}`)
  tab.reload()
  expect in_menu(tab) == ["Your attic 1: 0 holes, 0 pans", "Your attic 2: 1 hole, 0 pans"]
  open_list(tab)
  tab.click("Rename Your attic 2: 1 hole, 0 pans")
  tab.type("Name", "Drip")
  tab.press("enter")
  tab.reload()
  pick_attic(tab, "Drip: 1 hole, 0 pans")
  expect tab.value("Tempo") == "90"
  expect (tab.stored(:local, "earlier-attics") else "").contains("80-dorian")
}

test "deleting asks first, and changes no other label" {
  tab = open_tab("/")
  put_aside(tab, [100, 110, 120])
  open_list(tab)
  rename(tab, "Your attic 3", "  Slow tin  ")
  tab.click("Delete {label("Your attic 1")}")
  expect tab.is_visible("Delete “Your attic 1: 4 holes, 8 pans”?")
  tab.click("Cancel")
  expect listed(tab) == labels([1, 2]) + [label("Slow tin")]
  tab.click("Close")

  delete(tab, "Your attic 1")
  tab.reload()
  expect in_menu(tab) == [label("Your attic 2"), label("Slow tin")]
  expect tempo_of(tab, "Your attic 2") == "110" and tempo_of(tab, "Slow tin") == "120"
  open_list(tab)
  rename(tab, "Slow tin", "")
  expect listed(tab) == labels([2, 3])
}

test "a question that's left open deletes its own attic, after another tab deletes one" {
  (first, second) = (open_tab("/"), open_tab("/"))
  put_aside(first, [100, 110, 120])
  open_list(first)
  first.click("Delete {label("Your attic 2")}")
  delete(second, "Your attic 1")
  first.click("Delete")
  expect listed(first) == labels([3]) and in_menu(second) == labels([3])
  expect tempo_of(second, "Your attic 3") == "120"
}

test "a question about an attic that has gone deletes no newer one, even one just like it" {
  (first, second) = (open_tab("/"), open_tab("/"))
  put_aside(first, [100])
  open_list(first)
  first.click("Delete {label("Your attic 1")}")
  delete(second, "Your attic 1")
  expect first.has_text(css("dialog ul"), "There are none left.")
  put_aside(second, [100, 110])
  first.click("Delete")
  expect listed(first) == labels([2, 3])
}

test "a name that's being typed stays with its attic, after another tab deletes one" {
  (first, second) = (open_tab("/"), open_tab("/"))
  put_aside(first, [100, 110, 120])
  open_list(first)
  first.click("Rename {label("Your attic 2")}")
  first.type("Name", "Slow tin")
  delete(second, "Your attic 1")
  first.click("Save")
  expect in_menu(second) == [label("Slow tin"), label("Your attic 3")]
}

test "naming and deleting keep an attic that this tab hasn't yet heard of" {
  tab = open_tab("/")
  tab.store(:local, "earlier-attics", `{"codes":["70-major"]}`)
  open_list(tab)
  (ask, accept) = each(("Rename", "Save"), ("Delete", "Delete"))
  tab.click("{ask} Your attic 1: 0 holes, 0 pans")
  tab.store(:local, "earlier-attics", `{"codes":["70-major","80-major"]}`, is_heard: false)
  tab.click(accept)
  tab.reload()
  expect in_menu(tab).has("Your attic 2: 0 holes, 0 pans")
}

test "the open attic outlasts its entry, with its water and Undo, and is put aside again" {
  tab = open_tab("/")
  put_aside(tab, [100])
  pick_attic(tab, label("Your attic 1"))
  play_beats(tab, 10)
  before = tab.screen()
  open_list(tab)
  rename(tab, "Your attic 1", "Slow tin")
  for shortcut in ["r", "n", "p", "ctrl+z", "escape"] { tab.press(shortcut) }
  delete(tab, "Slow tin")
  expect in_menu(tab).is_empty() and tab.screen() == before
  expect tab.value("Tempo") == "100" and counter(tab) == "Beat 10" and tab.is_enabled("Undo")

  pick_attic(tab, "Downpour")
  expect in_menu(tab) == labels([2]) and tempo_of(tab, "Your attic 2") == "100"
}

test "the keys alone can name and delete" {
  tab = open_tab("/")
  put_aside(tab, [100, 110])
  tab.focus("Attics")
  for key in ["enter", "n", "enter", "tab", "enter", "r", "n", "enter"] { tab.press(key) }
  expect tab.is_focused("Rename {label("rn")}")
  for key in ["tab", "enter"] { tab.press(key) }
  expect tab.is_focused("Cancel")
  for key in ["tab", "enter"] { tab.press(key) }
  expect listed(tab) == labels([2]) and tab.is_focused(css("dialog ul"))
  for key in ["n", "tab"] { tab.press(key) }
  expect tab.is_focused("Rename {label("Your attic 2")}")
  tab.press("escape")
  expect tab.is_focused("Attics") and counter(tab) == "Beat 0"
}

test "on a phone, the last of 30 attics can be given the widest name, and deleted" {
  set_time_limit(120s)
  tab = open_tab("/")
  tab.resize(340, 700)
  codes = List.filled_by(30, i => "\"{100 + i}-major\"").join(",")
  tab.store(:local, "earlier-attics", "\{\"codes\":[{codes}]}")
  for target in ["Attics", "Name or delete your attics…", "Rename Your attic 30: 0 holes, 0 pans"] {
    tab.tap(target)
  }

  name = "W".repeat(40)
  tab.type("Name", name)
  for target in ["Save", "Close", "Attics"] { tab.tap(target) }
  expect not tab.overflows_horizontally(role(:menu))
  tab.tap("Name or delete your attics…")
  expect not tab.overflows_horizontally(css("dialog ul")) and tab.bounding_box("Close").y < 650.0
  tab.tap("Delete {name}: 0 holes, 0 pans")
  expect not tab.overflows_horizontally(css("dialog.confirm"))
  tab.tap("Delete")
  expect listed(tab).size == 29
}

test "an open attic whose entry was deleted is put aside when Undo or Redo brings another" {
  tabs = [open_tab("/"), open_tab("/")]
  put_aside(tabs[0], [100])
  button = each("Undo", "Redo")
  if button == "Undo" { pick_attic(tabs[0], label("Your attic 1")) } else { tabs[0].click("Undo") }
  delete(tabs[each(0..2)], "Your attic 1")
  tabs[0].click(button)
  expect tabs[0].value("Tempo") == "168"
  expect in_menu(tabs[0]) == labels([2]) and tempo_of(tabs[0], "Your attic 2") == "100"
}

test "a deleted entry doesn't come back when the open attic is only changed" {
  tab = open_tab("/")
  put_aside(tab, [100])
  pick_attic(tab, label("Your attic 1"))
  if each(true, false) {
    pick_attic(tab, label("Your attic 1"))
  } else {
    tab.visit("/?attic=60-major")
    tab.click("Undo")
  }

  delete(tab, "Your attic 1")
  tab.type("Tempo", "101")
  for button in ["Undo", "Redo"] { tab.click(button) }
  expect in_menu(tab).is_empty()
}

test "an earlier attic that's open from a link is put aside again too, and a stranger's isn't" {
  tab = open_tab("/")
  tab.type("Tempo", "100")
  link = "/?attic={code_shown(tab)}"
  pick_attic(tab, "Evening shower")
  pick_attic(open_tab("/?attic=60-major"), "Evening shower")
  visitor = open_tab(link)
  delete([tab, visitor][each(0..2)], "Your attic 1")
  expect in_menu(tab).is_empty()
  if each(true, false) { pick_attic(visitor, "Downpour") } else { visitor.click("Undo") }
  expect in_menu(tab) == labels([2]) and tempo_of(tab, "Your attic 2") == "100"
}

test "an attic that's put aside outlasts another tab's delete at the same instant" {
  tab = open_tab("/")
  put_aside(tab, [100, 110])

  // The other tab hadn't seen the second attic when it deleted the first.
  tab.store(:local, "earlier-attics", `{"codes":[""]}`)
  expect in_menu(open_tab("/")) == labels([2]) and tempo_of(tab, "Your attic 2") == "110"

  // It doesn't outlast clearing the browser's data.
  tab.store(:local, "earlier-attics", none)
  expect in_menu(tab).is_empty()
}
