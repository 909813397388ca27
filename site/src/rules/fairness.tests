// The verdict on a trial is held against what the handling really did to its coffee.
import ./clock
import ./comparison { Verdict }
import ./crew
import ./season { run_until }
import ./station { Station }
import ./trials { Arm, Tag, Trial }
import ./weather
import ./yard { Bed, Plot }

type Chore = turn | measure | cover | uncover

// Each day, she has this done to one lot of the turning trial at regular times.
data Habit { arm: Arm, chore: Chore, from_hour: Int, to_hour: Int, interval: Int }

fn Habit.is_due(self, minute: Int) -> Bool {
  since = clock.time_of_day(minute) - @from_hour * 60
  0 <= since <= (@to_hour - @from_hour) * 60 and since % @interval == 0
}

// No tree shades either of these beds.
fn bed_of(arm: Arm) -> Bed {
  if arm == :control { :b } else { :e }
}

// The turning trial by itself, from its harvest until the first clouds, two days later.
fn dried_with(habits: [Habit]) -> Station {
  var station = Station(1)
  run_until(edit station, Trial.cherry_turning.arrives)
  for tag in Trial.cherry_turning.tags() {
    station.spread(tag, Plot { bed: bed_of(tag.arm), first: 0, size: 2 })
  }

  while station.now < weather.first_clouds {
    for habit in habits {
      if not habit.is_due(station.now) { continue }
      (tag, bed) = (Tag { trial: :cherry_turning, arm: habit.arm }, bed_of(habit.arm))
      job: crew.Job = match habit.chore {
        :turn => :turn(tag)
        :measure => :measure(tag)
        :cover => :cover(bed)
        :uncover => :uncover(bed)
      }

      if station.chore_for(job) is not none { station.send(crew.Hand.all[Int(habit.arm)], job) }
    }

    station.pass_minute()
  }

  station
}

fn summary(habits: [Habit]) -> Text? { dried_with(habits).comparison(:cherry_turning)?.summary() }

test "a trial of turning isn't sound if both lots are turned as often" {
  habit = Habit { arm: :treatment, chore: :turn, from_hour: 7, to_hour: 16, interval: 90 }
  expect summary([]) == "Handled evenly"
  expect summary([habit]) == "Confounded by extra turning"
}

test "a trial isn't sound if just one lot is left open at night" {
  habit = Habit { arm: :control, chore: :uncover, from_hour: 18, to_hour: 18, interval: 60 }
  expect summary([habit]) == "Weakened by uneven covering at night"
  expect summary([habit, Habit { ..habit, arm: :treatment }]) == "Handled evenly"
}
