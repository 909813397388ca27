// What counts toward a trial once one of its lots has been measured dry. These are all on seed 3,
// where L03 is measured dry on Day 4 at 12:46, and its partner L04 is days behind it.
import test_tabs { BrowserTab, css }
import ../helpers { heed_clouds_until, heeding_clouds, lot, open_season }
import ../rules/clock { at }
import ../rules/comparison { Verdict }
import ../rules/season { Order, Season }
import ./moved_lots { row }
import ./trial_panel { open_trial, verdict }

with test_tabs

// She heeds the clouds, and gives those of these orders whose time comes.
fn played(orders: [(Int, Order)], until: Int) -> Season {
  var season = Season(3)
  for (minute, order) in orders {
    if minute > until { break }
    heed_clouds_until(edit season, minute)
    expect season.give(order)
  }

  heed_clouds_until(edit season, until)
  season
}

const clearing: List<(Int, Order)> = [(at(4, 14, minutes: 4), :clear(lot(3)))]

// The first minutes in which the trial is doubtful, and spoiled.
fn expect_decline(orders: [(Int, Order)], doubtful_at: Int, spoiled_at: Int) {
  verdicts = [doubtful_at - 1, doubtful_at, spoiled_at - 1, spoiled_at].filter_map(
    minute => played(orders, minute).station.comparison(:washed_depth)?.verdict()
  )
  expect verdicts == [Verdict.sound, :doubtful, :doubtful, :spoiled]
}

test "early turnings count after the partner is stored" {
  orders =
    clearing + List.filled_by(15, i => (at(5, 8) + 20 * i, Order.send(:chaltu, :turn(lot(4)))))
  tab = open_trial(played(orders, at(5, 13)), :washed_depth)
  expect verdict(tab) == "Spoiled Confounded by extra turning"
  expect row(tab, "Extra turnings") == ["0", "11"]
  expect_decline(orders, at(5, 9, minutes: 52), at(5, 11, minutes: 32))
}

test "so does a sheet that she orders under a clear sky" {
  orders = clearing + [(at(5, 7, minutes: 30), Order.send(:almaz, :cover(:f)))]
  tab = open_trial(played(orders, at(5, 13)), :washed_depth)
  expect verdict(tab) == "Spoiled Confounded by uneven covering"
  expect row(tab, "Under a sheet") == ["1 h 46 min", "7 h 13 min"]
  expect_decline(orders, at(5, 9, minutes: 33), at(5, 12, minutes: 33))
}

test "so does a night for which she has the sheet taken off" {
  orders = clearing + [(at(4, 18), Order.send(:almaz, :uncover(:f)))]
  tab = open_trial(played(orders, at(5, 7)), :washed_depth)
  expect verdict(tab) == "Doubtful Weakened by uneven covering at night"
  expect row(tab, "Open at night") == ["53 min", "13 h 53 min"]
}

test "the crew's own covering doesn't count then, nor does its delay" {
  tab = open_trial(played(clearing, at(5, 13)), :washed_depth)
  expect verdict(tab) == "Sound Handled evenly"
  expect row(tab, "Under a sheet") == ["1 h 46 min", "1 h 58 min"]
  expect row(tab, "Open at night") == ["53 min", "1 h 6 min"]
}
