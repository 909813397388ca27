import test_tabs { BrowserTab, becomes_true, css, wait }
import ../helpers/page { open_season, run_to }
import ../helpers/seasons { left_alone_to, left_alone_until, lot, play_until, ready_lots }
import ../rules/season { Season }

with test_tabs

fn history(tab: BrowserTab) -> List<Text> { tab.texts(css(".history li")) }

test "a lot's record opens from the map, leads to its partner, and closes" {
  tab = open_season(Season(1))
  tab.click("L07 on C1–2")
  expect tab.texts(css("#lot h2")) == ["L07 · Variety 74110"]
  expect tab.texts(css("#measured .figure")) == ["Not yet"]
  expect tab.texts(css("#turning-due")) == ["Its next turning is in 1 h 54 min of work."]
  expect history(tab) == ["Spread 3 cm deep on C1–2 Day 2, 14:00"]
  tab.click("Open its partner")
  expect tab.texts(css("#lot h2")) == ["L08 · Variety 74158"]
  tab.click("Close the record")
  expect tab.count(css("#lot")) == 0
}

test "each label on the map has its own lot's estimate" {
  season = Season(1)
  expected = season.station.batches[..8].map(batch => "≈{batch.estimate.percent.round()}%")
  expect open_season(season).texts(css(".lot-tag .estimate")) == expected
}

test "a lot that's left out too long stops being ready, and its record says why" {
  tab = open_season(
    left_alone_until(
      it => it.station.register.lot(lot(3)).readings.any(reading => reading.tenths < 100)
    )
  )
  tab.click("L03 on B1–3")
  expect tab.is_visible("Too dry. It regains moisture under a sheet.")
  expect tab.attribute(css(".history li:first-child"), "data-kind") == "reading"
  expect tab.is_disabled("Clear for storage")
}

test "a reading that's asked for goes on the record, and corrects the estimate" {
  tab = open_season(Season(1))
  tab.click("L03 on B1–3")
  expect tab.texts(css("#turning-due")) == ["Its turning is 8 min overdue."]
  tab.click("Measure L03")
  tab.click("Send Almaz")

  // Almaz is already there, and a reading takes twelve minutes.
  run_to(tab, "13:32")
  measured = tab.texts(css("#measured .figure"))[0]
  expect history(tab)[0] == "Measured {measured} Day 3, 13:32"
  expect tab.texts(css("#estimated dd")) == ["≈{measured}", "give or take 0.3"]
}

test "a turning that's asked for is done to that lot" {
  tab = open_season(Season(1))
  tab.click("L07 on C1–2")
  tab.click("Turn L07")
  tab.click("Send Almaz")
  expect tab.texts(css(".activity"))[0].starts_with("Off to turn L07")
}

test "a wetting and a missed turning stay on the record, through a turning and a reload" {
  // The lot can't be turned under its sheet, so it's kept there until it has missed a turning.
  var season = left_alone_to(4, 7)
  expect season.give(:cover_all)
  play_until(edit season, it => not it.station.register.lot(lot(4)).missed_turns.is_empty())
  expect season.give(:uncover_all)
  play_until(edit season, it => it.station.register.lot(lot(4)).minutes_unturned == 0)
  tab = open_season(season)
  tab.reload()
  tab.click("L04 on F1")
  expect tab.texts(css("#turning-due")) == ["Its next turning is in 2 h of work."]
  expect history(tab).count(line => line.starts_with("Missed a turning")) == 1
  expect history(tab).has("Rained on for 24 min Day 3, 13:44")
  expect tab.texts(css("[data-lot=L04] .missed-count")) == ["1"]
  expect tab.count(css("[data-lot=L04] .drop")) == 1
}

test "a lot can't be cleared on an estimate or on one reading, and can on two" {
  tab = open_season(left_alone_until(it => it.station.estimate(lot(3)).percent <= 12.0))
  tab.set_frame_rate(10)
  tab.click("L03 on B1–3")
  expect tab.texts(css("#estimated .figure")) == ["≈12.0%"]
  expect tab.texts(css("#good-readings")) == ["0 of 2 readings"]
  expect tab.is_disabled("Clear for storage")

  tab.click("Fast")
  expect becomes_true(20s, () => tab.texts(css("#good-readings")) == ["1 of 2 readings"])
  expect tab.is_disabled("Clear for storage")
  tab.click("Close the record")

  // The clock stops by itself at the second reading, and opens the record.
  wait(20s)
  expect tab.texts(css("#good-readings")) == ["2 of 2 readings"]
  tab.click("Clear for storage")
  expect history(tab)[0].starts_with("Cleared for storage")
  expect tab.count(css(".layer[data-lot=L03]")) == 0 and tab.is_visible("1 lot cleared")
}

// The clock stops at that reading, and opens the record of L03 in place of any other.
fn just_before_a_lot_is_ready() -> Season {
  ready = left_alone_until(it => ready_lots(it).has(lot(3)))
  left_alone_until(it => it.station.now == ready.station.now - 3)
}

test "a menu that was opened to cover one lot's bed doesn't cover another's" {
  tab = open_season(just_before_a_lot_is_ready())
  tab.set_frame_rate(4)
  tab.click("L07 on C1–2")
  tab.click("Slow")
  tab.click("Cover bed C")
  expect tab.is_visible("Send Almaz")
  wait(2s)
  expect tab.texts(css("#lot h2")) == ["L03 · 2 cm deep"]
  expect not tab.is_visible("Send Almaz")
}

test "no menu that's open while the clock runs comes to be about something else" {
  set_time_limit(120s)
  tab = open_season(just_before_a_lot_is_ready())
  tab.set_frame_rate(4)
  tab.click("L07 on C1–2")
  tab.click("Slow")
  menus = ["Turn L07", "Measure L07", "Cover bed C", "Redirect Tolosa"]
  expect tab.count(css("#lot [aria-haspopup]")) == 3

  (menu, open) = (each(menus), css("[aria-haspopup][aria-expanded=true]"))
  tab.click(menu)
  expect tab.attribute(open, "aria-label") == menu
  wait(2s)
  expect tab.count(open) == 0 or tab.attribute(open, "aria-label") == menu
}
