import test_tabs { BrowserTab, css, open_tab, wait }

with test_tabs

pub fn time(tab: BrowserTab) -> Text { "{tab.texts(css("#day"))[0]}, {tab.texts(css("#time"))[0]}" }

test "the clock waits to be started, runs at the chosen speed, and can be paused" {
  tab = open_tab("/")
  wait(2s)
  expect time(tab) == "Day 3 of 14, 13:20"

  // The first minute passes at once, so the ninth would come at exactly one second.
  tab.click("Run")
  wait(950ms)
  tab.click("Pause")
  wait(2s)
  expect time(tab) == "Day 3 of 14, 13:28"
  tab.click("Slow")
  wait(1900ms)
  expect time(tab) == "Day 3 of 14, 13:32"
}

test "skipping ahead stops when a harvest comes in" {
  tab = open_tab("/")
  expect tab.count(css(".sack")) == 0
  tab.click("Skip ahead")
  expect time(tab) == "Day 3 of 14, 15:45"
  expect tab.count(css(".sack")) == 2
}

test "each lot is drawn on its own sections" {
  tab = open_tab("/")
  expect tab.count(css(".layer")) == 8

  // L08 is on E3–4, which starts 55 m east and 28 m south, less the bed's half depth and a margin.
  expect tab.attribute(css(".layer[data-lot=L08]"), "transform") == "translate(553 249)"
  expect tab.attribute(css(".layer[data-lot=L03] > rect:first-child"), "width") == "174"
}
