// The simulated side of a lot: the coffee, the estimate of it, and the history of both. Only
// a reading of the coffee goes on the register, so nothing else here can clear a lot.
import ./comparison { Extras, SunLost }
import ./moisture { Beans, Conditions, Estimate, MeterError, Reading }
import ./trials { Tag }

pub data Sample { minute: Int, estimate: Estimate, true_percent: F64 }

// How a lot spent a minute. By day, an open lot has some share of its sections in tree shade.
pub type Exposure = open_by_day(shade: F64) | covered_by_day | open_at_night

// Minutes of a lot's handling.
pub data Tally {
  under_trees: F64 = 0.0,
  under_sheets: Int = 0,
  open_at_night: Int = 0,
  turned_early: Int = 0,
}

fn Tally.add(edit self, exposure: Exposure) {
  match exposure {
    :open_by_day(shade) => @under_trees += shade
    :covered_by_day => @under_sheets += 1
    :open_at_night => @open_at_night += 1
  }
}

pub fn Tally.sun_lost(self) -> SunLost {
  SunLost {
    to_trees: @under_trees.round().to_int() else panic("a count of minutes is a number"),
    to_sheets: @under_sheets,
  }
}

pub type Batch {
  pub readonly beans: Beans,
  pub readonly estimate: Estimate,
  pub readonly samples: List<Sample> = [],
  // What counts toward the lot's trial, and what its bed's harm goes by.
  pub readonly tally: Tally = Tally {},
  pub readonly harm_tally: Tally = Tally {},
}
  // The coffee changes only with time, and never to suit the estimate.
  claim every method except [pass_minute] { identical(@beans, old @beans) }

pub fn Batch.new(tag: Tag, pace: F64) -> Batch {
  Batch { beans: Beans(tag, pace), estimate: Estimate(tag.protocol().process) }
}

pub fn Batch.pass_minute(edit self, conditions: Conditions) {
  claim identical(@beans, (old @beans).after_minute(conditions))

  @beans = @beans.after_minute(conditions)
  @estimate.pass_minute(conditions)
}

pub fn Batch.sample(self, minute: Int) -> Sample {
  Sample { minute, estimate: @estimate, true_percent: @beans.percent }
}

pub fn Batch.keep_sample(edit self, minute: Int) { @samples.push(@sample(minute)) }

// The history gets the estimate from before and after, so that a chart shows the correction.
pub fn Batch.measure(edit self, minute: Int, error: MeterError) -> Reading {
  reading = @beans.measure(minute, error)
  @keep_sample(minute)
  @estimate = Estimate.from_reading(reading)
  @keep_sample(minute)
  reading
}

pub fn Batch.count_for_trial(edit self, exposure: Exposure) { @tally.add(exposure) }

pub fn Batch.count_for_harm(edit self, exposure: Exposure) { @harm_tally.add(exposure) }

pub fn Batch.count_turning(edit self, minutes_early: Int) {
  @tally.turned_early += max(0, minutes_early)
}

pub fn Batch.extras(self) -> Extras {
  Extras {
    turnings: @tally.turned_early / @beans.tag.protocol().turn_every,
    minutes_open_at_night: @tally.open_at_night,
  }
}
