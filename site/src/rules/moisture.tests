const washed = Tag { trial: :variety, arm: :control }
const sunny = Conditions { process: :washed, depth_mm: 30, light: 1.0, minutes_unturned: 0 }

fn after_an_hour(conditions: Conditions, from: F64 = 30.0) -> F64 {
  var beans = Beans { tag: washed, percent: from, pace: 1.0 }
  for _ in 0..60 { beans = beans.after_minute(conditions) }
  beans.percent
}

// A reading of exactly this many tenths, for the tests of other files.
pub fn reading_of(tag: Tag, tenths: Int, minute: Int = 0) -> Reading {
  Reading { tag, minute, tenths }
}

test "an hour of full sun takes 30% down to 28.2%" {
  // The 22 points above the open air's level shrink by 0.00125 × 1.15 in each minute.
  expect after_an_hour(sunny).to_fixed(1) == "28.2"
}

test "depth, shade, neglect, fruit and a sheet each slow the drying" {
  for slower in [
    Conditions { ..sunny, depth_mm: 60 },
    Conditions { ..sunny, light: 0.4 },
    Conditions { ..sunny, minutes_unturned: 240 },
    Conditions { ..sunny, process: :natural },
    Conditions { ..sunny, is_covered: true },
  ] {
    expect after_an_hour(sunny) < after_an_hour(slower) < 30.0
  }
}

test "rain wets coffee only if it's uncovered" {
  expect after_an_hour(Conditions { ..sunny, is_raining: true }) > 32.0
  expect after_an_hour(Conditions { ..sunny, is_raining: true, is_covered: true }) < 30.0
}

test "coffee that's too dry regains moisture under a sheet" {
  expect after_an_hour(Conditions { ..sunny, is_covered: true }, from: 9.0) > 9.0
}

test "an estimate drifts within its margin, and a reading brings it back" {
  var beans = Beans(washed, 1.15), estimate = Estimate(:washed)
  for _ in 0..600 {
    beans = beans.after_minute(sunny)
    estimate.pass_minute(sunny)
  }

  expect 1.0 < estimate.percent - beans.percent < estimate.margin
  corrected = Estimate.from_reading(beans.measure(600, 2))
  expect (corrected.percent - beans.percent).abs() < corrected.margin
}
