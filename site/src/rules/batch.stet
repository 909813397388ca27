// The simulated side of a lot: the coffee, the estimate of it, and the history of both. Only
// a reading of the coffee goes on the register, so nothing else here can clear a lot.
import ./handling { Exposure, Tally }
import ./moisture { Beans, Conditions, Estimate, MeterError, Reading }
import ./trials { Tag }

pub data Sample { minute: Int, estimate: Estimate, true_percent: F64 }

pub type Batch {
  pub readonly beans: Beans,
  pub readonly estimate: Estimate,
  pub readonly samples: List<Sample> = [],
  // What counts toward the lot's trial, by the rules in handling.stet.
  pub readonly trial_tally: Tally = Tally {},
  // A bed's harm needs counts of its own: all the tree shade and sheets while both lots are on the
  // beds, measured dry or not, and nothing else. Harm decides which bed the crew covers first, so
  // saved seasons play back by these counts, and would come out differently by the trial's.
  pub readonly harm_tally: Tally = Tally {},
}
  // So neither open nights nor early turnings ever bear on a bed's harm.
  claim @harm_tally.open_at_night == 0 and @harm_tally.turned_early == 0
  // The coffee changes only with time, and never to suit the estimate.
  claim every method except [pass_minute] { identical(@beans, old @beans) }

pub fn Batch.new(tag: Tag, pace: F64) -> Batch {
  Batch { beans: Beans(tag, pace), estimate: Estimate(tag.protocol().process) }
}

pub fn Batch.pass_minute(edit self, conditions: Conditions) {
  claim identical(@beans, (old @beans).after_minute(conditions))

  @beans = @beans.after_minute(conditions)
  @estimate.pass_minute(conditions)
}

pub fn Batch.sample(self, minute: Int) -> Sample {
  Sample { minute, estimate: @estimate, true_percent: @beans.percent }
}

pub fn Batch.keep_sample(edit self, minute: Int) { @samples.push(@sample(minute)) }

// The history gets the estimate from before and after, so that a chart shows the correction.
pub fn Batch.measure(edit self, minute: Int, error: MeterError) -> Reading {
  reading = @beans.measure(minute, error)
  @keep_sample(minute)
  @estimate = Estimate.from_reading(reading)
  @keep_sample(minute)
  reading
}

pub fn Batch.add_trial_exposure(edit self, exposure: Exposure) { @trial_tally.add(exposure) }

pub fn Batch.add_early_turning(edit self, minutes_early: Int) {
  @trial_tally.turned_early += max(0, minutes_early)
}

pub fn Batch.add_harm_exposure(edit self, exposure: Exposure) {
  if exposure is not :open_at_night { @harm_tally.add(exposure) }
}
