import test_tabs { BrowserTab, css }
import ../helpers { heeding_clouds, open_season }
import ../rules/clock { at }

with test_tabs

// The parts of the page that call this lot ready. It leaves the lot's panel open.
fn calling_it_ready(tab: BrowserTab, label: Str) -> List<Text> {
  tab.click("Lots")
  tab.click("Open {label}")
  var parts = List<Text>()
  if tab.texts(css("#ready strong")).has(label) { parts.push("desk") }
  if tab.is_enabled("Clear for storage") { parts.push("panel") }
  if tab.texts(css(".lot-tag.ready .name")).has(label) { parts.push("map") }
  if tab.texts(css("#lots tr")).any(row => row.contains(label) and row.contains("Ready")) {
    parts.push("table")
  }

  parts
}

const every_part: List<Text> = ["desk", "panel", "map", "table"]

test "a lot is ready for exactly two hours after its latest reading" {
  in_time = open_season(heeding_clouds(1, at(4, 15, minutes: 30)))
  expect calling_it_ready(in_time, "L03") == every_part
  expect in_time.texts(css("#measured dd")) == ["11.3%", "Day 4, 13:30"]
  in_time.click("Clear for storage")
  expect in_time.is_visible("1 lot cleared")
  in_time.close()

  too_late = open_season(heeding_clouds(1, at(4, 15, minutes: 31)))
  expect calling_it_ready(too_late, "L03").is_empty()
}

test "the night doesn't age a reading" {
  in_time = open_season(heeding_clouds(1, at(7, 8, minutes: 53)))
  expect calling_it_ready(in_time, "L08") == every_part
  expect in_time.texts(css("#measured dd")) == ["11.7%", "Day 6, 16:53"]
  in_time.click("Clear for storage")
  expect in_time.is_visible("1 lot cleared")
  in_time.close()

  too_late = open_season(heeding_clouds(1, at(7, 8, minutes: 54)))
  expect calling_it_ready(too_late, "L08").is_empty()
}

test "a lot can't be cleared on yesterday's reading" {
  tab = open_season(heeding_clouds(2, at(6, 15)))
  expect calling_it_ready(tab, "L03").is_empty()
  expect tab.texts(css("#measured dd")) == ["10.0%", "Day 5, 14:37"]
}
