// The verdict on a trial is held against what the handling really did to its coffee.
import ./clock
import ./comparison { Verdict }
import ./crew
import ./season { run_until }
import ./station { Station }
import ./trials { Arm, Tag, Trial }
import ./weather
import ./yard { Bed, Plot }

type Chore = turn | measure | cover | uncover

// Each day, she has this done to one lot of the turning trial at regular times.
data Habit { arm: Arm, chore: Chore, from_hour: Int, to_hour: Int, interval: Int }

fn Habit.is_due(self, minute: Int) -> Bool {
  since = clock.time_of_day(minute) - @from_hour * 60
  0 <= since <= (@to_hour - @from_hour) * 60 and since % @interval == 0
}

// No tree shades either of these beds.
fn bed_of(arm: Arm) -> Bed {
  if arm == :control { :b } else { :e }
}

// The turning trial by itself, from its harvest until the first clouds, two days later.
fn dried_with(habits: [Habit]) -> Station {
  var station = Station(1)
  run_until(edit station, Trial.cherry_turning.arrives)
  for tag in Trial.cherry_turning.tags() {
    station.spread(tag, Plot { bed: bed_of(tag.arm), first: 0, size: 2 })
  }

  while station.now < weather.first_clouds {
    for habit in habits {
      if not habit.is_due(station.now) { continue }
      (tag, bed) = (Tag { trial: :cherry_turning, arm: habit.arm }, bed_of(habit.arm))
      job: crew.Job = match habit.chore {
        :turn => :turn(tag)
        :measure => :measure(tag)
        :cover => :cover(bed)
        :uncover => :uncover(bed)
      }

      if station.chore_for(job) is not none { station.send(crew.Hand.all[Int(habit.arm)], job) }
    }

    station.pass_minute()
  }

  station
}

fn summary(habits: [Habit]) -> Text? { dried_with(habits).comparison(:cherry_turning)?.summary() }

test "a trial of turning isn't sound if both lots are turned as often" {
  habit = Habit { arm: :treatment, chore: :turn, from_hour: 7, to_hour: 16, interval: 90 }
  expect summary([]) == "Handled evenly"
  expect summary([habit]) == "Confounded by extra turning"
}

test "a trial isn't sound if just one lot is left open at night" {
  habit = Habit { arm: :control, chore: :uncover, from_hour: 18, to_hour: 18, interval: 60 }
  expect summary([habit]) == "Weakened by uneven covering at night"
  expect summary([habit, Habit { ..habit, arm: :treatment }]) == "Handled evenly"
}

// How far the control is ahead. Coffee dries toward 8% by a share of what's left, so on this scale
// an hour of the same sun counts the same however wet it is.
fn lead(station: Station) -> F64 {
  left = station.batches[..2].map(batch => batch.beans.percent - 8.0)
  (left[1] / left[0]).ln()
}

// That's 120 minutes at 0.00125 × 1.15 for the sun and the breeze, × 0.78 for cherry.
const two_hours_of_noon_sun = 0.135

test "no habit of hers moves a sound trial's result by more than two hours of sun would" {
  set_time_limit(120s)
  (from_hour, to_hour, interval) = each((7, 16, 30), (7, 16, 180), (11, 11, 60), (18, 18, 60))
  station =
    dried_with([Habit { arm: each(Arm.all), chore: each(Chore.all), from_hour, to_hour, interval }])
  if station.comparison(:cherry_turning)?.verdict() == Verdict.sound {
    expect (lead(station) - lead(dried_with([]))).abs() < two_hours_of_noon_sun
  }
}

test "extra handling doesn't change a bed's harm, which saved seasons are played back by" {
  station =
    dried_with([Habit { arm: :treatment, chore: :turn, from_hour: 7, to_hour: 16, interval: 90 }])
  expect station.comparison(:cherry_turning)?.verdict() == Verdict.spoiled

  // At about 23%, 3 cm deep, half an hour of rain adds 39 × 0.0011 × 30 = 1.3 points.
  control = Tag { trial: :cherry_turning, arm: :control }
  expect station.estimate(control).percent.round() == 23.0
  expect station.harm_to(control) == 2 * 13
}
