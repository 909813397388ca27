import test_tabs { BrowserTab, css, wait }
import ../helpers/page { open_season, run_to, time }
import ../helpers/seasons {
  first_save_at, heed_clouds_until, heeding_clouds, left_alone_until, lot, play_until, ready_lots,
}
import ../rules/clock { at }

with test_tabs

// The parts of the page that call this lot ready. It leaves the lot's panel open.
fn calling_it_ready(tab: BrowserTab, label: Str) -> List<Text> {
  tab.click("Lots")
  tab.click("Open {label}")
  var parts = List<Text>()
  if tab.texts(css("#ready strong")).has(label) { parts.push("desk") }
  if tab.is_enabled("Clear for storage") { parts.push("panel") }
  if tab.texts(css(".lot-tag.ready .name")).has(label) { parts.push("map") }
  if tab.texts(css("#lots tr")).any(row => row.contains(label) and row.contains("Ready")) {
    parts.push("table")
  }

  parts
}

const every_part: List<Text> = ["desk", "panel", "map", "table"]

test "a lot that's ready is listed with its two readings, until it's cleared" {
  season = left_alone_until(it => ready_lots(it).has(lot(3)))
  expect season.station.register.lot(lot(3)).readings.map(it => it.tenths) == [160, 117, 113]
  tab = open_season(season)
  expect tab.texts(css("#ready p")) == ["L03 measured 11.7%, then 11.3%"]
  tab.click("Clear L03 for storage")
  expect tab.count(css("#ready")) == 0 and tab.is_visible("1 lot cleared")
}

test "of several ready lots, only the one that's pressed is cleared" {
  season = left_alone_until(it => ready_lots(it).size == 2)
  ready = ready_lots(season).map(tag => tag.label())
  tab = open_season(season)
  tab.click("Clear {ready[1]} for storage")
  expect tab.texts(css("#ready strong")) == ready[..1]
}

test "a lot is ready for exactly two hours after its latest reading" {
  in_time = open_season(heeding_clouds(1, at(4, 15, minutes: 30)))
  expect calling_it_ready(in_time, "L03") == every_part
  expect in_time.texts(css("#measured dd")) == ["11.3%", "Day 4, 13:30"]
  in_time.click("Clear for storage")
  expect in_time.is_visible("1 lot cleared")
  in_time.close()

  too_late = open_season(heeding_clouds(1, at(4, 15, minutes: 31)))
  expect calling_it_ready(too_late, "L03").is_empty()
}

test "a lot whose time runs out asks for one more reading, and the clock stops for that" {
  tab = open_season(heeding_clouds(1, at(4, 15, minutes: 30)))
  expect tab.count(css("#stale")) == 0
  run_to(tab, "15:31")
  expect calling_it_ready(tab, "L03").is_empty()
  expect tab.texts(css("#good-readings, #stale h2, #lots tr:nth-child(3) td:last-child"))
    == List.filled(3, "Needs a fresh reading")
  expect tab.texts(css("#stale p")) == ["L03 last measured Day 4, 13:30"]

  // She can send someone from the desk, or from the lot's panel.
  tab.click(each("Measure L03 again", "Measure L03"))
  tab.click("Send Almaz")
  tab.click("Fast")
  wait(5s)
  expect time(tab) == "15:50" and tab.is_visible("Run") and tab.count(css("#stale")) == 0
  expect tab.texts(css("#ready p")) == ["L03 measured 11.3%, then 10.8%"]
  expect calling_it_ready(tab, "L03") == every_part
  tab.click("Clear for storage")
  expect tab.is_visible("1 lot cleared")
}

test "the crew measures such a lot again only after a day, and the clock stops for that too" {
  tab = open_season(heeding_clouds(2, at(5, 14, minutes: 30)))
  expect calling_it_ready(tab, "L03").is_empty()
  expect tab.texts(css("#measured dd")) == ["11.4%", "Day 4, 13:51"]
  tab.click("Skip ahead")
  expect time(tab) == "14:37" and calling_it_ready(tab, "L03") == every_part
}

test "the night doesn't age a reading" {
  in_time = open_season(heeding_clouds(1, at(7, 8, minutes: 53)))
  expect calling_it_ready(in_time, "L08") == every_part
  expect in_time.texts(css("#measured dd")) == ["11.7%", "Day 6, 16:53"]
  in_time.click("Clear for storage")
  expect in_time.is_visible("1 lot cleared")
  in_time.close()

  too_late = open_season(heeding_clouds(1, at(7, 8, minutes: 54)))
  expect calling_it_ready(too_late, "L08").is_empty()
}

test "a lot can't be cleared on yesterday's reading" {
  tab = open_season(heeding_clouds(2, at(6, 15)))
  expect calling_it_ready(tab, "L03").is_empty()
  expect tab.texts(css("#measured dd")) == ["10.0%", "Day 5, 14:37"]
}

test "after the report a lot can still be cleared, but only on a fresh reading" {
  is_fresh = each(true, false)
  var season = first_save_at(at(14, 11))
  heed_clouds_until(edit season, at(14, 15))
  if is_fresh { expect season.give(:send(:almaz, :measure(lot(14)))) }
  play_until(edit season, it => it.station.is_over())

  tab = open_season(season)
  expect calling_it_ready(tab, "L14") == if is_fresh { every_part } else { [] }
  expect tab.is_visible("The season is over, so no more readings can be taken.") == not is_fresh
  expect season.give(:clear(lot(14))) == is_fresh
}
