import test_tabs { BrowserTab, becomes_true, css, open_tab, wait }
import ./helpers/page { column, open_save, open_season, records_shown }
import ./rules/season { Season }

with test_tabs

fn day_and_time(tab: BrowserTab) -> Text {
  "{tab.texts(css("#day"))[0]}, {tab.texts(css("#time"))[0]}"
}

test "the clock waits to be started, runs at the chosen speed, and can be paused" {
  tab = open_tab("/")
  wait(2s)
  expect day_and_time(tab) == "Day 3 of 14, 13:20"

  // The first minute passes at once, so the ninth would come at exactly one second.
  tab.click("Run")
  wait(950ms)
  tab.click("Pause")
  wait(2s)
  expect day_and_time(tab) == "Day 3 of 14, 13:28"
  tab.click("Slow")
  wait(1900ms)
  expect day_and_time(tab) == "Day 3 of 14, 13:32"
}

test "skipping ahead stops when a harvest comes in" {
  tab = open_tab("/")
  expect tab.count(css(".sack")) == 0
  tab.click("Cover in this order")
  tab.click("Skip ahead")
  expect day_and_time(tab) == "Day 3 of 14, 15:45"
  expect tab.count(css(".sack")) == 2
}

// README.md gives these steps as its example.
fn expect_first_afternoon(tab: BrowserTab) {
  expect day_and_time(tab) == "Day 3 of 14, 13:20"
  expect tab.texts(css("#cover .bed strong"))
    == ["Bed D", "Bed B", "Bed E", "Bed C", "Bed G", "Bed F"]
  expect tab.texts(css("#cover .when strong")).last() == "13:41"
  tab.click("Cover in this order")
  expect tab.stored(:local, "season") is not none

  tab.click("Skip ahead")
  expect day_and_time(tab) == "Day 3 of 14, 15:45"
  tab.click("Lots")
  expect column(tab, 6) == List.filled(10, "None")
  expect column(tab, 7) == ["0", "1", "1", "0", "0", "0", "0", "0", "0", "0"]
  tab.click("Spread L09 on A3–4")
  tab.click("Spread L10 on C3–4")
  expect tab.texts(css("#standings li"))[4] == "Washed or honey Handled evenly Sound"
}

test "a first visit is saved once she gives an order, and not while she only looks" {
  tab = open_tab("/")
  tab.click("L05 on E1–2")
  expect records_shown(tab).size > 1 and tab.stored(:local, "season") is none
  expect_first_afternoon(tab)
}

test "the first afternoon goes the same way on other seeds" {
  expect_first_afternoon(open_season(Season(each(0, 3, 57, 999_999))))
}

test "each lot is drawn on its own sections" {
  tab = open_tab("/")
  expect tab.count(css(".layer")) == 8

  // L08 is on E3–4, which starts 55 m east and 28 m south, less the bed's half depth and a margin.
  expect tab.attribute(css(".layer[data-lot=L08]"), "transform") == "translate(553 249)"
  expect tab.attribute(css(".layer[data-lot=L03] > rect:first-child"), "width") == "174"
}

test "a tree's shadow moves east through the afternoon" {
  // The west tree stands at 2.5 m, and its shadow goes 26 m further by sunset.
  tab = open_tab("/")
  expect tab.attribute(css(".tree-shadow:first-child"), "cx") == "83"
  tab.click("Cover in this order")
  tab.click("Skip ahead")
  expect tab.attribute(css(".tree-shadow:first-child"), "cx") == "188"
}

test "the sky builds, rains and clears, and the night passes quickly" {
  tab = open_tab("/")
  tab.set_frame_rate(4)
  expect tab.texts(css("#weather")) == ["Clouds building, 90% chance of rain"]
  expect tab.count(css(".rain")) == 0
  tab.click("Fast")
  expect becomes_true(5s, () => tab.texts(css("#weather")) == ["Raining"])
  expect tab.count(css(".rain")) == 2
  expect becomes_true(30s, () => tab.texts(css("#weather")) == ["Clear sky"])
  expect becomes_true(5s, () => tab.is_visible("Run"))

  tab.click("Fast")
  expect becomes_true(10s, () => tab.texts(css("#weather")) == ["Resting until 07:00"])
  wait(5s)
  expect tab.texts(css("#day")) == ["Day 4 of 14"] and tab.texts(css("#weather")) == ["Clear sky"]
}

test "skipping over a shower with the beds open has to be confirmed, and the wettings are announced" {
  tab = open_tab("/")
  tab.click("Skip ahead")
  tab.click("Cancel")
  expect day_and_time(tab) == "Day 3 of 14, 13:20"
  tab.click("Skip ahead")
  tab.click("Take the chance")
  expect tab.is_visible("Caught in the rain: L01, L02, L03, L04, L05, L06, L07, L08")
}

test "on a phone the page fits, and a lot can be tapped on the map" {
  tab = open_save(none, size: (360, 740), pointer: :finger)
  expect not tab.overflows_horizontally(css("html"))
  tab.tap("L08 on E3–4")
  expect tab.texts(css("#lot h2")) == ["L08 · Variety 74158"]
  tab.click("Open its trial")
  tab.click("Lots")
  expect not tab.overflows_horizontally(css("html"))
}

test "no run of clicks, keys and reloads makes the page panic" {
  set_time_limit(120s)
  tab = open_tab("/")
  tab.set_frame_rate(4)
  tab.run_random_steps(80)
}
