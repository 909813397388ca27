// What the crew does when nobody has told it otherwise.
import ./batch { Batch }
import ./clock
import ./crew { Job }
import ./lot { Lot }
import ./moisture { Estimate }

// Readings are rare until the estimate nears the storage range, and a good one is soon confirmed.
pub fn minutes_between_readings(record: Lot, estimate: Estimate) -> Int {
  match record.good_readings() {
    2 => clock.day
    1 => clock.hour
    else => if estimate.percent * 10.0 <= F64(lot.wettest_tenths) {
      3 * clock.hour
    } else {
      2 * clock.day
    }
  }
}

// When the lot is next due to be measured, if it's on a bed.
pub fn next_reading(record: Lot, estimate: Estimate) -> Int? {
  :drying(spread) = record.stage else return none
  (record.readings.last()?.minute else spread.minute) + minutes_between_readings(record, estimate)
}

// The turnings that are due, with the latest first, and then the readings.
pub fn jobs_due(lots: [Lot], batches: [Batch], now: Int) -> List<Job> {
  var turnings = List<(Int, Job)>(), readings = List<(Int, Job)>()
  for i, record in lots {
    reading_at = next_reading(record, batches[i].estimate) else continue
    if record.minutes_to_turning() <= 0 {
      turnings.push((record.minutes_to_turning(), :turn(record.tag)))
    }

    if reading_at <= now { readings.push((reading_at, :measure(record.tag))) }
  }

  (turnings.sorted_by(it => it.0) + readings.sorted_by(it => it.0)).map(it => it.1)
}
