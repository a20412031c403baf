import test_tabs { becomes_true, css, open_tab, wait }
import ./page_helpers { advice, counter, is_tipping, next_spill, play_beats, tally }

with test_tabs

test "the rain keeps time until it's paused" {
  tab = open_tab("/")
  tab.click("Let it rain")

  // The first beat is played at once, and 168 a minute is 28 more in ten seconds.
  wait(10.1s)
  tab.click("Pause")
  wait(5s)
  expect counter(tab) == "Beat 29"
}

test "the tally and the picture show every drop" {
  tab = open_tab("/")
  play_beats(tab, 18)

  // The holes have dripped 5, 6, 9 and 2 times. Pan 2 has just tipped its 6, and 1 drip is falling.
  expect tally(tab) == ["22", "7", "15", "0"]
  expect tab.count(css(".fall[transform='translate(300 276)'] .drop")) == 6
  expect tab.count(css(".fall[transform='translate(600 196)'] .drop")) == 1
  expect tab.count(css(".drop")) == 7
  expect tab.count(css(".tipping")) == 1 and is_tipping(tab, 2)

  tab.click("Start over")
  expect tally(tab) == ["0", "0", "0", "0"]
  expect tab.count(css(".drop")) == 0 and counter(tab) == "Beat 0"
}

test "the puddle shows only the water that has reached the floor" {
  tab = open_tab("/?attic=60-major-h0.1.0")
  play_beats(tab, 5)
  expect tab.attribute(css(".puddle"), "rx") == "0"
  tab.click("Play one beat")
  expect tab.attribute(css(".puddle"), "rx") == "23"
  expect tab.texts(css(".tally div")) == ["drops in 6", "falling 5", "in pans 0", "on the floor 1"]
}

test "a pan's water rises, and its note falls" {
  tab = open_tab("/")
  expect tab.texts(css("[data-pan='2'] .note")) == ["D6"]
  play_beats(tab, 12)

  // It holds 4 drops of 8, so the water is halfway from its bottom at 3.5 to its rim at 27.
  expect tab.texts(css("[data-pan='2'] .note")) == ["A5"]
  expect (tab.attribute(css("[data-pan='2'] .water"), "d") else "").contains(" -15.")
  expect (tab.attribute(css("[data-pan='2'] .limit"), "d") else "").contains(" -21.125H")
}

test "on a phone everything fits, with a pan's settings right under the attic" {
  tab = open_tab("/")
  tab.resize(340, 700)
  tab.click("Pan 1 on shelf 1, column 2")
  expect not tab.overflows_horizontally(css("html"))
  expect not tab.overflows_horizontally(css(".inspector"))
  expect tab.bounding_box(css(".inspector")).y < tab.bounding_box(css(".timeline")).y
}

test "clicking and typing at random breaks nothing" {
  set_time_limit(120s)
  open_tab("/").run_random_steps(120)
}

test "README.md's example works as shown" {
  tab = open_tab("/")
  tab.click("Pan 2 on shelf 1, column 4")
  expect next_spill(tab, 2) == "beat 18"
  tab.type("Tip it on beat", "30")
  expect advice(tab) == ["At size 13, it would tip on beat 30.", "Use size 13"]
  tab.click("Use size 13")
  expect next_spill(tab, 2) == "beat 30"
  tab.click("Let it rain")
  expect becomes_true(11s, () => is_tipping(tab, 2))
  expect counter(tab) == "Beat 30"
}
