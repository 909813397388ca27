// Which readings Take back undoes, and which keep the order before them.
import test_tabs { BrowserTab }
import ../helpers/page { expect_refusal, open_season, records_shown, run_to, time, tip }
import ../helpers/seasons { after, heed_clouds_until, heeding_clouds, lot, play_to, ready_lots }
import ../rules/clock { at }
import ../rules/season { Season }

with test_tabs

const refusal = "Can't take back: L03 has since measured out of range."

// The latest comes first.
fn readings(tab: BrowserTab, label: Str) -> List<Text> {
  lines = records_shown(tab).filter(line => line.starts_with(label) and line.contains("Measured"))
  lines.reversed().map(line => line.split(',').list()[3..].join(" "))
}

fn with_l03_about_to_read_too_dry() -> BrowserTab {
  season = heeding_clouds(7, at(5, 16, minutes: 30))
  expect ready_lots(season).has(lot(3))
  tab = open_season(after(season, :send(:almaz, :measure(lot(3)))))
  run_to(tab, "16:48")
  tab
}

test "a reading that finds a ready lot too dry stays, with or without a reload" {
  tab = with_l03_about_to_read_too_dry()
  run_to(tab, "16:49")
  if each(false, true) { tab.reload() }
  expect_refusal(tab, refusal)
  expect readings(tab, "L03")[0] == "5 16:49 Measured 9.8%"
  tab.click("Open L03")
  expect time(tab) == "16:49" and tab.is_disabled("Clear for storage")
}

test "until the meter shows it, the order can still be taken back" {
  tab = with_l03_about_to_read_too_dry()
  expect tip(tab) == "Take back: send Almaz to measure L03"
  tab.press("u")
  expect time(tab) == "16:30" and tab.is_visible("Clear L03 for storage")
}

test "a reading that finds a ready lot too wet stays too" {
  var season = Season(6)
  play_to(edit season, at(4, 17, minutes: 11))
  expect ready_lots(season) == [lot(3)]
  season = after(season, :send(:almaz, :measure(lot(3))))
  play_to(edit season, at(4, 17, minutes: 28))
  tab = open_season(season)
  expect_refusal(tab, refusal)
  expect readings(tab, "L03")[0] == "4 17:28 Measured 12.1%"
}

test "a reading in range is undone, and so is one of a lot that hasn't got there yet" {
  (number, reading) = each((3, "4 16:18 Measured 11.0%"), (5, "4 16:16 Measured 16.1%"))
  var season = heeding_clouds(3, at(4, 15, minutes: 59))
  season = after(season, :send(:almaz, :measure(lot(number))))
  heed_clouds_until(edit season, at(4, 16, minutes: 25))
  tab = open_season(season)
  taken = readings(tab, lot(number).label())
  expect taken[0] == reading

  tab.click("Take back")
  expect time(tab) == "15:59" and readings(tab, lot(number).label()) == taken[1..]
}
