import random
import test_tabs { BrowserTab, css, open_tab }
import ./page_helpers { FakeSpeaker, code_shown, delete_attic, pick_attic, store_code }
import ./speaker { Speaker }

with test_tabs, Speaker = FakeSpeaker {}

const link = "/?attic=90-minor-h5.4.3-p1.2.5.tin.24.50.left"
const attic_items = css("[role=menuitem]:not([aria-haspopup])")

test "the attic is still there after a reload" {
  tab = open_tab("/")
  tab.click("Poke a hole over column 1")
  tab.type("Tempo", "77")
  tab.reload()
  expect tab.is_visible("Hole over column 1") and tab.value("Tempo") == "77"
  expect tab.is_disabled("Undo")
}

test "a second tab follows the first, and can't undo its work" {
  first = open_tab("/")
  second = open_tab("/")
  second.click("Poke a hole over column 9")
  first.click("Poke a hole over column 1")
  expect second.count(css(".hole")) == 6 and second.is_disabled("Undo")
}

test "a link opens its attic, and leaves the listener's own alone" {
  tab = open_tab("/")
  tab.click("Poke a hole over column 1")
  visitor = open_tab(link)
  expect visitor.is_visible("Pan 1 on shelf 3, column 6") and visitor.count(css(".hole")) == 1
  visitor.click("Copy a link")
  expect (visitor.copied() else "").ends_with(link)
  tab.reload()
  expect tab.count(css(".hole")) == 5
  visitor.click("Undo")
  expect visitor.count(css(".hole")) == 5
}

test "Undo from a link goes back to the newest of the listener's own work" {
  visitor = open_tab(link)
  open_tab("/").click("Poke a hole over column 1")
  expect visitor.count(css(".hole")) == 1
  visitor.click("Undo")
  expect visitor.count(css(".hole")) == 5
}

test "a change to a link's attic outlasts a reload" {
  tab = open_tab(link)
  tab.click("Poke a hole over column 1")
  tab.reload()
  expect tab.count(css(".hole")) == 2
}

test "a damaged link or save gives the usual attic" {
  tab = open_tab("/?attic=90-minor-h5.4")
  expect tab.is_visible("That link is damaged, so this is your own attic.")
  store_code(tab, "nonsense")
  tab.reload()
  expect tab.count(css(".pan")) == 8
}

test "a tab that a damaged link opened follows other tabs, and doesn't erase their work" {
  visitor = open_tab("/?attic=90-minor-h5.4")
  other = open_tab("/")
  other.click("Poke a hole over column 1")
  visitor.click("Poke a hole over column 9")
  expect other.count(css(".hole")) == 6
}

test "once a link's attic is changed, its tab follows the others" {
  visitor = open_tab(link)
  visitor.click("Poke a hole over column 1")
  open_tab("/").click("Poke a hole over column 2")
  expect visitor.count(css(".hole")) == 3
}

// Every attic that the listener could get to on a later visit.
fn codes_on_offer() -> List<Text> {
  tab = open_tab("/")
  var codes: List<Text> = [code_shown(tab)]
  tab.click("Attics")
  labels = tab.texts(attic_items)
  tab.press("escape")
  for label in labels {
    pick_attic(tab, label)
    codes.push(code_shown(tab))
  }

  codes
}

test "listening to another attic doesn't lose the listener's own" {
  tab = open_tab("/")
  tab.click("Poke a hole over column 1")
  own = code_shown(tab)
  pick_attic(tab, "Downpour")
  expect codes_on_offer().has(own)
}

test "changing a link's attic doesn't lose the listener's own" {
  tab = open_tab("/")
  tab.click("Poke a hole over column 1")
  own = code_shown(tab)
  open_tab(link).type("Tempo", "91")
  expect codes_on_offer().has(own)
}

type Step =
  | change
  | pick
  | pick_and_undo
  | pick_and_delete
  | undo_and_redo
  | friends_link
  | own_link
  | damaged_link
  | reload

// An attic that the listener has made may only be replaced by their own change to it.
test "no way of moving between attics and tabs loses one that was made" {
  set_time_limit(120s)

  // A session takes seconds, so there are fewer of them than a test's parameters would give.
  var dice = random.new(each(0..12))
  tabs = [open_tab("/"), open_tab("/")]
  tabs[0].type("Tempo", "99")
  var made: List<Text> = [code_shown(tabs[0])]
  for i in 0..20 {
    tab = tabs[dice.below(2)]
    before = code_shown(tab)
    match Step.all[dice.below(Step.all.size)] {
      :change => {
        tab.type("Tempo", "{100 + i}")
        made.retain(code => code != before)
        made.push(code_shown(tab))
      }
      :pick => {
        tab.click("Attics")
        labels = tab.texts(attic_items)
        tab.click(labels[dice.below(labels.size)])
      }
      :pick_and_undo => {
        pick_attic(tab, "A bare attic")
        if code_shown(tab) != before { tab.click("Undo") }
      }
      :pick_and_delete => {
        tab.click("Attics")
        label = tab.texts(attic_items).last() else panic("the menu is empty")
        tab.click(label)
        if label.starts_with("Your attic") { delete_attic(tab, label) }
        if code_shown(tab) != before and dice.below(2) == 0 { tab.click("Undo") }
      }
      :undo_and_redo => if tab.is_enabled("Undo") {
        tab.click("Undo")
        tab.click("Redo")
      }
      :friends_link => tab.visit(link)
      :own_link => tab.visit("/?attic={before}")
      :damaged_link => tab.visit("/?attic=90-minor-h5.4")
      :reload => tab.reload()
    }
  }

  on_offer = codes_on_offer()
  expect made.filter(code => not on_offer.has(code)).is_empty()
}

test "the listener's attic outlasts opening another when storage is full" {
  tab = open_tab("/")
  tab.click("Poke a hole over column 1")
  own = code_shown(tab)
  tab.set_storage_full(true)
  pick_attic(tab, "A bare attic")
  tab.type("Tempo", "91")
  tab.set_storage_full(each(true, false))
  tab.type("Tempo", "92")
  expect codes_on_offer().has(own)
}

test "a save that this version can't read is kept for one that can" {
  tab = open_tab("/")
  store_code(tab, "90-dorian-h1.4.0")
  tab.type("Tempo", "91")
  saves = tab.stored_keys(:local).filter_map(key => tab.stored(:local, key))
  expect saves.any(it => it.contains("90-dorian-h1.4.0"))
  tab.reload()
  expect tab.value("Tempo") == "91"
}

test "the menu lists each of the listener's earlier attics once, and no ready-made one" {
  tab = open_tab("/")
  pick_attic(tab, "A bare attic")
  for column in 1..=2 { tab.click("Poke a hole over column {column}") }
  for label in ["Downpour", "Your attic 1: 2 holes, 0 pans", "A bare attic"] {
    pick_attic(tab, label)
  }

  tab.click("Put a pan on shelf 1, column 1")
  pick_attic(tab, "Downpour")
  tab.click("Attics")
  expect tab.texts(attic_items)[5..]
    == ["Your attic 1: 2 holes, 0 pans", "Your attic 2: 0 holes, 1 pan"]
}

test "a link to the listener's own attic isn't taken for someone else's" {
  tab = open_tab("/")
  tab.click("Poke a hole over column 1")
  visitor = open_tab("/?attic={code_shown(tab)}")
  expect not visitor.is_visible("This attic came from a link. Undo goes back to yours.")
  expect open_tab(link).is_visible("This attic came from a link. Undo goes back to yours.")
}

test "a tab that shows the listener's attic follows the others, however it came to show it" {
  tab = open_tab("/")
  if each(false, true) { tab.type("Tempo", "77") }
  own = code_shown(tab)
  other = open_tab(["/", "/?attic={own}", "/?attic=90-minor-h5.4", link][each(0..4)])
  if code_shown(other) != own { other.click("Undo") }
  tab.click("Poke a hole over column 1")
  other.click("Poke a hole over column 9")
  expect tab.count(css(".hole")) == 6 and code_shown(other) == code_shown(tab)
}
