import ./season { run_until }

const cherry = Tag { trial: :cherry_turning, arm: :control }
const other_cherry = Tag { trial: :cherry_turning, arm: :treatment }

// The first two lots, spread as they arrive, with one near the store and one far from it.
fn two_lots() -> Station {
  var station = Station(1)
  run_until(edit station, Trial.cherry_turning.arrives)
  station.spread(cherry, Plot { bed: :e, first: 0, size: 2 })
  station.spread(other_cherry, Plot { bed: :c, first: 0, size: 2 })
  station
}

test "left alone, the crew turns, covers for the night, uncovers and measures" {
  var station = two_lots()
  run_until(edit station, clock.at(1, 22))
  expect station.covered.size == 2 and station.covered.has(:c) and station.covered.has(:e)
  run_until(edit station, clock.at(3, 9))
  expect station.covered.is_empty()
  for tag in [cherry, other_cherry] {
    expect station.register.lot(tag).missed_turns.is_empty()
    expect station.register.lot(tag).readings.size == 1
  }
}

test "a bed that's open when the rain starts is wet until its sheet is on" {
  var station = two_lots()
  run_until(edit station, weather.first_clouds)
  station.send(:almaz, :cover(:e))
  run_until(edit station, weather.first_clouds + 24)
  plan = station.cover_plan()
  expect plan.map(step => step.trip.bed) == [Bed.c]

  run_until(edit station, clock.at(3, 16))
  expect station.register.lot(cherry).wet_minutes.is_empty()
  expect station.register.lot(other_cherry).wettings() == [
    lot.Wetting {
      from: clock.at(3, 13, minutes: 44),
      minutes: plan[0].done_at - clock.at(3, 13, minutes: 44),
    },
  ]
  expect station.log.count(entry => entry.event is :wetted(_)) == 1
  expect station.covered.is_empty()
}

test "a lot that's kept under a sheet can't be turned, and its record says so" {
  var station = two_lots()
  station.send(:almaz, :cover(:e))
  run_until(edit station, clock.at(1, 12, minutes: 30))
  expect station.send(:almaz, :turn(cherry)) fails CannotBeDone {}

  // It was due at 09:30, and so was an hour late as the minute 10:29 ran out.
  expect station.register.lot(cherry).missed_turns
    == [clock.at(1, 10, minutes: 29), clock.at(1, 11, minutes: 59)]
  expect station.register.lot(other_cherry).missed_turns.is_empty()

  // Almaz walked 49 m and then took six minutes, so the sheet has been on since 08:11.
  expect station.batches[cherry.index()].trial_tally.under_sheets == 4 * 60 + 19
  expect station.batches[other_cherry.index()].trial_tally.under_sheets == 0
  sheets = station.comparison(:cherry_turning)?.checks.first_where(it => it.aspect == :sheets)
  expect sheets?.control == "4 h 19 min" and sheets?.treatment == "None"
}

test "an estimate in range clears nothing until the meter has agreed twice" {
  var station = two_lots()
  while station.register.lot(cherry).good_readings() < 2 {
    expect not station.is_over()
    if station.estimate(cherry).percent <= 12.0 {
      expect station.clear(cherry) fails :needs_readings
    }

    station.pass_minute()
  }

  station.send(:almaz, :measure(cherry))
  station.clear(cherry)
  expect station.crew.worker(:almaz).duty is none
}
