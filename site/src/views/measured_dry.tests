// What counts toward a trial once one of its lots has been measured dry. Most of these are on
// seed 3, where L03 is measured dry on Day 4 at 12:46, and its partner L04 is days behind it.
import json
import test_tabs { css }
import ../helpers/page { open_save, open_season, open_trial, row, verdict }
import ../helpers/seasons { heeding_clouds, lot, place, play_to }
import ../rules/clock { at }
import ../rules/comparison { Verdict }
import ../rules/season { Order, Saved, Season }

with test_tabs

test "a lot stays measured dry, even when it can't be stored" {
  var season = Season(6)
  play_to(edit season, at(4, 17, minutes: 11))
  expect season.give(:send(:almaz, :measure(lot(3))))
  play_to(edit season, at(4, 17, minutes: 28))
  tab = open_season(season)
  tab.click("L03 on B1–3")
  readings = tab.texts(css(".history span")).filter(line => line.starts_with("Measured"))
  expect readings[..3] == ["Measured 12.1%", "Measured 11.8%", "Measured 12.0%"]
  expect tab.texts(css("#good-readings")) == ["0 of 2 readings"]
  expect tab.is_disabled("Clear for storage")
  tab.click("Open its trial")
  expect tab.texts(css("#trial .arms li"))[0] == "L03 2 cm deep dry in 3.2 days"
}

const clearing: List<(Int, Order)> = [(at(4, 14, minutes: 4), :clear(lot(3)))]

// The first minutes in which the trial is doubtful, and spoiled.
fn expect_decline(orders: [(Int, Order)], doubtful_at: Int, spoiled_at: Int) {
  verdicts = [doubtful_at - 1, doubtful_at, spoiled_at - 1, spoiled_at].filter_map(
    minute => heeding_clouds(3, minute, orders: orders).station.comparison(:washed_depth)?.verdict()
  )
  expect verdicts == [Verdict.sound, :doubtful, :doubtful, :spoiled]
}

test "early turnings count after the partner is stored" {
  orders =
    clearing + List.filled_by(15, i => (at(5, 8) + 20 * i, Order.send(:chaltu, :turn(lot(4)))))
  tab = open_trial(heeding_clouds(3, at(5, 13), orders: orders), :washed_depth)
  expect verdict(tab) == "Spoiled Confounded by extra turning"
  expect row(tab, "Extra turnings") == ["0", "11"]
  expect_decline(orders, at(5, 9, minutes: 52), at(5, 11, minutes: 32))
}

test "so does a sheet that she orders under a clear sky" {
  orders = clearing + [(at(5, 7, minutes: 30), Order.send(:almaz, :cover(:f)))]
  tab = open_trial(heeding_clouds(3, at(5, 13), orders: orders), :washed_depth)
  expect verdict(tab) == "Spoiled Confounded by uneven covering"
  expect row(tab, "Under a sheet") == ["1 h 46 min", "7 h 13 min"]
  expect_decline(orders, at(5, 9, minutes: 33), at(5, 12, minutes: 33))
}

test "so does a night for which she has the sheet taken off" {
  orders = clearing + [(at(4, 18), Order.send(:almaz, :uncover(:f)))]
  tab = open_trial(heeding_clouds(3, at(5, 7), orders: orders), :washed_depth)
  expect verdict(tab) == "Doubtful Weakened by uneven covering at night"
  expect row(tab, "Open at night") == ["53 min", "13 h 53 min"]
}

fn bed_f_covered_until(hours: Int) -> List<(Int, Order)> {
  clearing + [
    (at(5, 7, minutes: 30), Order.send(:almaz, :cover(:f))),
    (at(5, hours), Order.send(:almaz, :uncover(:f))),
  ]
}

test "that sheet counts until she orders it off, and not for the walk there" {
  orders = bed_f_covered_until(9)
  minutes = [44, 45, 132, 133].map(it => at(5, 7) + it)
  expect minutes.map(it => heeding_clouds(3, it, orders: orders).station.covered.has(:f))
    == [false, true, true, false]

  // L04 had 1 h 58 min before, and gains the 75 minutes from 07:45 to 09:00.
  tab = open_trial(heeding_clouds(3, at(5, 13), orders: orders), :washed_depth)
  expect verdict(tab) == "Sound Handled evenly"
  expect row(tab, "Under a sheet") == ["1 h 46 min", "3 h 13 min"]
}

test "with the partner stored, a sheet that spoils the trial leaves the bed's harm doubled" {
  (orders, expected) = each(
    (bed_f_covered_until(13), "Spoiled Confounded by uneven covering"),
    (clearing, "Sound Handled evenly"),
  )
  tab = open_trial(heeding_clouds(3, at(5, 13, minutes: 49), orders: orders), :washed_depth)
  expect verdict(tab) == expected
  expect tab.texts(css("#cover li")).any(it => it.starts_with("Bed F L04 Harm 20 "))
}

test "the crew's own covering doesn't count then, nor does its delay" {
  tab = open_trial(heeding_clouds(3, at(5, 13), orders: clearing), :washed_depth)
  expect verdict(tab) == "Sound Handled evenly"
  expect row(tab, "Under a sheet") == ["1 h 46 min", "1 h 58 min"]
  expect row(tab, "Open at night") == ["53 min", "1 h 6 min"]
}

const sheltering: List<(Int, Order)> = [(at(5, 7, minutes: 30), :send(:almaz, :cover(:b)))]

test "sheltering a lot that's already dry doesn't count" {
  tab = open_trial(heeding_clouds(3, at(5, 13), orders: sheltering), :washed_depth)
  expect verdict(tab) == "Sound Handled evenly"
  expect row(tab, "Under a sheet") == ["1 h 46 min", "1 h 58 min"]
}

test "that sheet still halves the harm to its partner's bed" {
  tab = open_season(heeding_clouds(3, at(5, 13, minutes: 49), orders: sheltering))
  expect tab.texts(css("#cover li")).any(it => it.starts_with("Bed F L04 Harm 10 "))
}

// Saved on Day 5 at 17:00, by the release in which that sheet spoiled the trial.
const sheltered: Str = embed "../fixed/sheltered_dry_lot.json"

test "a season that was spoiled in that way opens with the same records, and is judged afresh" {
  saved = json.decode<Saved>(sheltered)
  expect Season.restore(saved)?.saved() == saved
  tab = open_save(sheltered)
  tab.click("Open Depth of parchment")
  expect verdict(tab) == "Sound Handled evenly"
}

const into_shade: List<(Int, Order)> = [(at(4, 10), :move(lot(4), place("A1")))]

test "once either lot is measured dry, no move is advised" {
  (minute, advised) = each(
    (at(4, 10, minutes: 26), 1),
    (at(4, 12, minutes: 46), 1),
    (at(4, 12, minutes: 47), 0),
    (at(4, 16), 0),
  )
  tab = open_season(heeding_clouds(3, minute, orders: into_shade))
  expect tab.is_visible("L04 on A1")
  expect tab.texts(css("#worth-moving button")).count(it => it == "Move L04 to B4") == advised
}

test "nor does tree shade count any more, for either lot" {
  tab = open_trial(heeding_clouds(3, at(4, 16), orders: into_shade), :washed_depth)
  expect row(tab, "Tree shade") == ["None", "1 h 28 min"]
}

test "the trial's panel and the help say what counts" {
  tab = open_trial(Season(3), :washed_depth)
  rule = "your orders have it covered in working time under a clear sky, or open at night"
  expect tab.has_text(css("#trial"), rule) and tab.has_text(css("#trial"), "until either lot is")
  tab.click("How it works")
  expect tab.has_text(css(".help"), rule) and tab.has_text(css(".help"), "stops counting for both")
}
