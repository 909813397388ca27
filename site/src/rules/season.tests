import ../helpers/erratic { Pause }
import ../helpers/seasons { are_alike, played_to_the_end }
import ./comparison { Verdict }
import ./trials { Trial }

fn spoiled_count(season: Season) -> Int {
  Trial.all.count(trial => season.station.comparison(trial)?.verdict() == Verdict.spoiled)
}

test "the opening is the same in every season, with nothing yet gone wrong" (seed: Int) {
  station = Season(seed).station
  expect station.sky() is :building(_)
  expect station.register.lots.count(record => record.stage is :drying(_)) == 8
  expect not station.log.any(entry => entry.event.is_mishap())
}

test "heeding the clouds saves the comparisons, and ignoring them doesn't" {
  for seed in 1..=3 {
    careful = played_to_the_end(seed, true)
    expect careful.station.register.lots.all(record => record.stage is :stored(_, _))
    expect spoiled_count(careful) == 0
    expect spoiled_count(played_to_the_end(seed, false)) >= 4
  }
}

test "all season, the true moisture is near each reading and within the estimate's margin" {
  station = played_to_the_end(each(1, 2, 3, 4), each(true, false)).station
  for i, batch in station.batches {
    for sample in batch.samples {
      expect (sample.true_percent - sample.estimate.percent).abs() <= sample.estimate.margin
    }

    for reading in station.register.lots[i].readings {
      sample = batch.samples.first_where(it => it.minute == reading.minute)
      expect sample is some(it) and (it.true_percent - reading.percent()).abs() <= 0.25
    }
  }
}

test "a lot's harm follows its dryness and depth, and halves once its trial is spoiled" {
  var season = Season(1)
  thin = Tag { trial: :washed_depth, arm: :control }

  // At about 14%, 2 cm deep, half an hour of rain adds 48 × 0.0011 × 1.2 × 30 = 1.9 points.
  expect season.station.estimate(thin).percent.round() == 14.0
  expect season.station.harm_to(thin) == 2 * 19

  _ = season.advance(90)
  expect season.station.comparison(:washed_depth)?.verdict() == Verdict.spoiled
  expect season.station.estimate(thin).percent.round() == 15.0
  expect season.station.harm_to(thin) == 19
}

test "the beds are covered at the times that the plan gave" {
  var season = Season(1)
  plan = season.station.cover_plan()
  expect plan.size == 6
  expect season.give(:cover_all)
  for _ in 0..24 {
    _ = season.advance(1)
    for step in plan {
      expect season.station.covered.has(step.trip.bed) == (season.station.now >= step.done_at)
    }
  }
}

test "time stops for a harvest, and for good at the season's end" {
  var season = Season(1)
  expect season.advance(clock.day).last() == Event.harvest(:process)
  expect season.station.now == Trial.process.arrives
  while not season.station.is_over() { _ = season.advance(clock.day) }
  expect season.advance(5).is_empty() and season.station.now == clock.at(14, 18)
}

test "whatever is ordered, the crew stays consistent and a save plays back" (
  seed: u8,
  steps: List<(Order, Pause)>,
) {
  var season = Season(seed)
  for (order, pause) in steps {
    before = copy season
    if not season.give(order) { expect are_alike(season, before) }
    _ = season.advance(pause)
    expect season.saved().continues(before.saved())

    station = season.station
    jobs = station.crew.workers.filter_map(worker => worker.job())
    expect jobs.all(job => station.chore_for(job) is not none and jobs.count(it => it == job) == 1)
    expect jobs.count(job => job is :measure(_)) <= 1
    expect station.cover_plan().size == station.risks(yard.Bed.all).size
  }

  restored = Season.restore(json.decode<Saved>(json.encode(season.saved())))
  expect restored is some(it) and are_alike(it, season)
}

test "a save that clears an unmeasured lot, or turns time back, isn't loaded" {
  now = weather.first_clouds
  for given in [
    Given { minute: now, order: :clear(Tag.from_index(0)) },
    Given { minute: now - 1, order: :cover_all },
  ] {
    expect Season.restore(Saved { seed: 1, now, orders: [given] }) is none
  }
}

test "a save whose time can't be reached isn't loaded" {
  now = each(weather.first_clouds - 1, clock.at(14, 18) + 1)
  expect Season.restore(Saved { seed: 1, now, orders: [] }) is none
}

type Difference =
  | less_rain
  | more_rain
  | other_miss
  | other_reading
  | other_place
  | moved
  | stored
  | no_lot

// A change to the drying or the crew would make a replay differ from its save in such ways.
test "a save isn't loaded if playing it again would alter any record" {
  var season = Season(1)
  _ = season.advance(30)
  expect season.give(:send(:almaz, :cover(:b)))
  _ = season.advance(100)
  saved = season.saved()
  expect Season.restore(saved) is not none

  var records = copy saved.records else panic("a new save has records")
  difference = each(Difference.all)
  match difference {
    :less_rain => _ = records[2].wet_minutes.pop()
    :more_rain => records[2].wet_minutes.push(saved.now - 1)
    :other_miss => records[2].missed_turns.push(saved.now - 1)
    :other_reading => records[2].readings[0].tenths += 1
    :other_place => records[2].spread = records[3].spread
    :moved => records[2].moves.push(lot.Move {
      from: Plot { bed: :b, first: 0, size: 3 },
      to: Plot { bed: :b, first: 1, size: 3 },
      minute: saved.now,
    })
    :stored => records[2].stored_at = saved.now
    :no_lot => _ = records.pop()
  }

  expect Season.restore(Saved { ..saved, records }) is none

  // Nor may it be saved over, unless the season only has more.
  expect saved.continues(Saved { ..saved, records }) == (difference == :less_rain)
}

test "a save isn't continued by another seed, an earlier time or other orders" {
  var season = Season(1)
  expect season.give(:cover_all)
  saved = Saved { ..season.saved(), records: none }
  expect season.saved().continues(saved)
  expect not Saved { ..saved, seed: 2 }.continues(saved)
  expect not Saved { ..saved, now: saved.now - 1 }.continues(saved)
  expect not Saved { ..saved, orders: [] }.continues(saved)
}
