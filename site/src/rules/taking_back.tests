import random { Rng }
import ../helpers/erratic { moving_order }
import ../helpers/seasons {
  after, are_alike, heeding_clouds, left_alone_to, lot, place, play_to, with_bed_b_free,
}
import ./clock { at }
import ./logbook { Event }
import ./season { Order, Season }

// Her order can be taken back until the minute before this one, and then it can't.
fn expect_stopped_at(take season: Season, minute: Int, why: Obstacle) {
  play_to(edit season, minute - 1)
  expect season.obstacle_to_taking_back() is none
  play_to(edit season, minute)
  expect season.obstacle_to_taking_back() == why
  before = copy season
  expect not season.take_back() and are_alike(season, before)
}

test "she has 30 minutes" {
  expect_stopped_at(after(with_bed_b_free(), :uncover_all), at(4, 16, minutes: 30), :too_old)
}

test "orders of one minute are taken back one at a time, as far as a clearing" {
  start = with_bed_b_free()
  ordered = after(start, :move(lot(11), place("B3–4")))
  var season = after(ordered, :cancel_move(lot(11)))
  expect season.take_back() and are_alike(season, ordered)
  expect season.take_back() and are_alike(season, start)
  expect not season.take_back() and season.obstacle_to_taking_back() == Obstacle.clearing
}

test "the time for an earlier order counts from the clock's new time" {
  gap = each(30, 31)
  var season = after(with_bed_b_free(), :uncover_all)
  play_to(edit season, at(4, 15, minutes: 59) + gap)
  expect season.give(:send(:almaz, :turn(lot(5))))
  _ = season.advance(30)
  expect season.take_back()
  expect season.take_back() == (gap == 30)
}

test "the first minute of rain on a lot keeps the order" {
  // The rain begins at 13:44, and that minute is on the records once it's over.
  season = after(Season(3), :send(:almaz, :turn(lot(7))))
  expect_stopped_at(season, at(3, 13, minutes: 45), :wetted(lot(1)))
}

test "rain on the sheets doesn't keep an order, and a missed turning does" {
  season = after(heeding_clouds(3, at(3, 13, minutes: 42)), :cover_all)
  expect_stopped_at(season, at(3, 14, minutes: 9), :missed_turning(lot(2)))
}

test "a finished move keeps the order, even one that had nothing to do with it" {
  var season = after(with_bed_b_free(), :move(lot(11), place("B3–4")))
  play_to(edit season, at(4, 16, minutes: 20))
  expect season.give(:send(:almaz, :turn(lot(5))))
  expect_stopped_at(season, at(4, 16, minutes: 30), :moved(lot(11)))
}

test "a reading is undone with the order that it came of" {
  start = with_bed_b_free()
  var season = after(start, :send(:almaz, :measure(lot(11))))
  _ = season.advance(30)
  expect season.station.register.lot(lot(11)).readings.size == 1
  expect season.take_back() and are_alike(season, start)
}

test "a failed reading keeps any order before it, and the next one out of range doesn't" {
  start = after(heeding_clouds(7, at(6, 10)), :send(:almaz, :measure(lot(3))))
  var season = after(start, :send(:tolosa, :turn(lot(7))))
  expect_stopped_at(season, at(6, 10, minutes: 17), :failed_reading(lot(3)))

  play_to(edit season, at(6, 10, minutes: 17))
  expect season.give(:send(:almaz, :measure(lot(3))))
  play_to(edit season, at(6, 10, minutes: 29))
  expect season.station.register.lot(lot(3)).readings[3..].map(it => it.tenths) == [101, 97, 98]
  expect season.take_back()
  expect season.obstacle_to_taking_back() == Obstacle.failed_reading(lot(3))
}

test "a harvest that has come in since comes in again" {
  var season = after(heeding_clouds(3, at(3, 15, minutes: 40)), :uncover_all)
  expect season.advance(30).last() == Event.harvest(:process)
  expect season.take_back() and season.station.register.lot(lot(9)).stage is :unpicked
  expect season.advance(30).last() == Event.harvest(:process)
}

test "nothing is taken back once the season is over" {
  season = after(left_alone_to(14, 17, minutes: 50), :cover_all)
  expect_stopped_at(season, at(14, 18), :season_over)
}

// Why an order from this minute has to stay, going by the dates on the records and the verdicts.
fn reasons_to_keep(station: Station, minute: Int) -> List<Obstacle> {
  if station.is_over() { return [:season_over] }
  if station.now > minute + 30 { return [:too_old] }
  var reasons = List<Obstacle>()
  for record in station.register.lots {
    if record.wet_minutes.any(it => it >= minute) { reasons.push(:wetted(record.tag)) }
    if record.missed_turns.any(it => it >= minute) { reasons.push(:missed_turning(record.tag)) }
    if record.moves.any(it => it.minute > minute) { reasons.push(:moved(record.tag)) }
    var was_in_range = false
    for it in record.readings {
      is_in_range = 100 <= it.tenths <= 120
      if was_in_range and not is_in_range and it.minute > minute {
        reasons.push(:failed_reading(record.tag))
      }

      was_in_range = is_in_range
    }
  }

  for trial in Trial.all {
    verdict = station.comparison(trial) else continue
    if verdict.spoilings.any(it => it.minute > minute) { reasons.push(:spoiled(trial)) }
    dry_at = trial.tags().filter_map(tag => station.register.lot(tag).measured_dry_at())
    if dry_at.size == 2 and dry_at.any(it => it > minute) { reasons.push(:final(trial)) }
  }

  reasons
}

fn slip(edit rng: Rng, season: Season) -> Order {
  if rng.chance(0.1) {
    return if rng.chance(0.5) { :cover_all } else { :uncover_all }
  }

  moving_order(edit rng, season)
}

// The twin is given only the orders that aren't taken back, and is never wound back itself.
test "through erratic seasons, an order that's taken back leaves no trace, and no mishap is undone" {
  set_time_limit(240s)
  var sentences = Set<Text>(), taken_back = 0
  for seed in 1..=4 {
    var season = Season(seed), twin = Season(seed), rng = random.new(seed)
    while not season.station.is_over() {
      (order, minute) = (slip(edit rng, season), season.station.now)
      if not season.give(order) { continue }
      _ = season.advance(rng.below(34))
      reasons: List<Obstacle> = match order {
        :spread(_, _) if not season.station.is_over() => [:spreading]
        :clear(_) if not season.station.is_over() => [:clearing]
        else => reasons_to_keep(season.station, minute)
      }

      why = season.obstacle_to_taking_back()
      expect if why is some(it) { reasons.has(it) } else { reasons.is_empty() }
      if reasons is [only] { sentences.add(only.sentence()) }
      if why is none and rng.chance(0.5) {
        expect season.take_back()
        taken_back += 1
      } else {
        expect twin.give(order)
        play_to(edit twin, season.station.now)
      }

      expect are_alike(season, twin)
    }

    expect Season.restore(season.saved()) is some(it) and are_alike(it, twin)
  }

  // Each kind of obstacle has been the only one at some time.
  expect taken_back > 1000
  for word in [
    "over, so", "spreading", "clearing", "old", "rained", "missed", "moved", "range", "spoiled",
    "final",
  ] {
    expect sentences.keys().any(it => it.contains(word))
  }
}
