// How coffee dries, and the two ways of knowing how far it has got: a reading and an estimate.
// Moisture is a percentage of the wet weight. The rates are plausible, but they aren't field data.
import ./trials { Process, Tag }

// What a lot goes through in one minute. `light` is 1 under a clear noon sun.
pub data Conditions {
  process: Process,
  depth_mm: Int,
  light: F64,
  minutes_unturned: Int,
  is_covered: Bool = false,
  is_raining: Bool = false,
}

const full_sun_rate = 0.00125
const breeze = 0.15
const covered_rate = 0.00007
const soaking_rate = 0.0011

// The levels that coffee tends toward in the open, under a sheet and in the rain. Coffee that has
// dried too far can thus be brought back by covering it.
const open_air_level = 8.0
const covered_level = 12.5
const soaked_level = 62.0

// A thin layer both dries and soaks faster. This is 1 for the usual 3 cm.
fn thinness(depth_mm: Int) -> F64 { 60.0 / (30.0 + F64(depth_mm)) }

// How many points of moisture a minute of rain adds.
pub fn soaking(percent: F64, depth_mm: Int) -> F64 {
  (soaked_level - percent) * soaking_rate * thinness(depth_mm)
}

// How many points of moisture are gained in a minute, which is negative while the coffee dries.
fn change(percent: F64, conditions: Conditions, pace: F64) -> F64 {
  layer = thinness(conditions.depth_mm)
  if conditions.is_covered { return (covered_level - percent) * covered_rate * layer }
  if conditions.is_raining { return soaking(percent, conditions.depth_mm) }

  freshness = 300.0 / (300.0 + F64(conditions.minutes_unturned))
  rate = full_sun_rate * (breeze + conditions.light) * layer * freshness
  (open_air_level - percent) * rate * conditions.process.pace * pace
}

// The coffee itself. Each lot dries at a pace of its own, which the technician isn't told.
pub type Beans { pub readonly tag: Tag, pub readonly percent: F64, pace: F64 }

pub fn Beans.new(tag: Tag, pace: F64) -> Beans {
  Beans { tag, percent: tag.protocol().process.fresh_moisture, pace }
}

pub fn Beans.after_minute(self, conditions: Conditions) -> Beans {
  Beans { ..self, percent: @percent + change(@percent, conditions, @pace) }
}

// What a perfect meter would show.
pub fn Beans.tenths(self) -> Int { (@percent * 10.0).round().to_int_clamped(0, 1000) }

// What the meter showed, in tenths of a percent. Other files can only get one by measuring Beans.
// That they're the lot's real ones is claimed by Station.pass_minute.
pub type Reading { pub readonly tag: Tag, pub readonly minute: Int, pub readonly tenths: Int }

// How many tenths the meter is out by, on one occasion.
pub type MeterError = Int where -2 <= it <= 2

pub fn Beans.measure(self, minute: Int, error: MeterError) -> Reading {
  Reading { tag: @tag, minute, tenths: @tenths() + error }
}

pub fn Reading.percent(self) -> F64 { F64(@tenths) / 10.0 }

// The console's guess. It assumes an average pace, so it drifts until the next reading.
pub type Estimate { pub readonly percent: F64, pub readonly margin: F64 }

const meter_margin = 0.3
const drift_margin = 0.2

pub fn Estimate.new(process: Process) -> Estimate {
  Estimate { percent: process.fresh_moisture, margin: meter_margin }
}

pub fn Estimate.from_reading(reading: Reading) -> Estimate {
  Estimate { percent: reading.percent(), margin: meter_margin }
}

pub fn Estimate.pass_minute(edit self, conditions: Conditions) {
  step = change(@percent, conditions, 1.0)
  @percent += step
  @margin += step.abs() * drift_margin
}

// An estimate is always written with this sign, so that nobody takes it for a reading.
pub fn Estimate.text(self) -> Text { "≈{percent_text(@percent)}" }

pub fn percent_text(percent: F64) -> Text { "{percent.to_fixed(1)}%" }
