// What the station's claims are stated in. These restate the rules by themselves, so that one slip
// can't change both a claim and the code that it checks. Each `shows_` function says whether a
// later state shows just what should have happened since an earlier one.
part of station

spec fn Station.is_judged(self, trial: Int) -> Bool {
  require 0 <= trial < Trial.all.size

  fits_records(
    @standings[trial].comparison,
    @register.lots[2 * trial],
    @register.lots[2 * trial + 1],
  )
}

// Rain never falls on a lot without going on its record, and no other minute is recorded as wet.
spec fn shows_rain(station: Station, was: Lot, now: Lot) -> Bool {
  is_wetted =
    station.sky() == :raining and was.plot() is some(plot) and not station.covered.has(plot.bed)
  now.wet_minutes == if is_wetted { was.wet_minutes + [station.now] } else { was.wet_minutes }
}

// Every minute from 07:00 to 17:00 counts against a drying lot. Only a worker who finishes turning
// or moving that lot restarts its clock, and that doesn't excuse a turning that's missed in the
// same minute.
spec fn shows_neglect(station: Station, was: Lot, now: Lot) -> Bool {
  is_drying = was.stage is :drying(_)
  is_counted = is_drying and 7 * 60 <= station.now % (24 * 60) < 17 * 60
  is_missed = is_counted and misses_next_minute(was)
  is_turned = is_drying and station.finishes_turning(was.tag)
  waited = was.minutes_unturned + if is_counted { 1 } else { 0 }
  missed = if is_missed { was.missed_turns + [station.now] } else { was.missed_turns }
  now.missed_turns == missed and now.minutes_unturned == if is_turned { 0 } else { waited }
}

// Until a lot is measured dry, each of its turnings counts for all the working time by which it's
// early, wherever its partner is. That takes in one that's finished in the minute of that reading.
spec fn shows_early_turning(station: Station, was: Lot, now: Batch) -> Bool {
  added = now.trial_tally.turned_early - station.batches[was.tag.index()].trial_tally.turned_early
  if was.stage is not :drying(_) or was.measured_dry_at() is not none { return true }
  if not station.finishes_turning(was.tag) { return added == 0 }
  waited = was.minutes_unturned + if 7 * 60 <= station.now % (24 * 60) < 17 * 60 { 1 } else { 0 }
  added >= max(0, was.tag.protocol().turn_every - waited)
}

// A finished move counts as a turning, as long as it's still on order.
spec fn is_turning_of(tag: Tag, job: Job, register: Register) -> Bool {
  job == Job.turn(tag) or (job == Job.move(tag) and register.held.has(tag))
}

// Whether someone finishes such a job in the coming minute.
spec fn Station.finishes_turning(self, tag: Tag) -> Bool {
  opaque

  @crew.is_finishing(:turn(tag)) or (@register.held.has(tag) and @crew.is_finishing(:move(tag)))
}

// A lot gains one reading when a worker finishes measuring it, and otherwise none. That reading is
// dated now, and is within 0.2 points of the lot's own coffee, whatever the estimate may say.
spec fn shows_measuring(was: Lot, station: Station, is_measured: Bool) -> Bool {
  readings = station.register.lots[was.tag.index()].readings
  if not is_measured or was.stage is not :drying(_) { return readings == was.readings }
  reading = readings.last() else return false
  readings == was.readings + [reading]
    and reading.minute == station.now
    and -2 <= reading.tenths - station.batches[was.tag.index()].beans.tenths() <= 2
}

// A lot goes to the place that was held for it when a worker finishes moving it, and its record
// gains that move, dated now. Otherwise it stays where it was, and so does what's held for it.
spec fn shows_moving(was: Lot, earlier: Register, station: Station, is_moved: Bool) -> Bool {
  now = station.register.lots[was.tag.index()]
  held = station.register.held.get(was.tag)
  if is_moved and was.plot() is some(from) and earlier.held.get(was.tag) is some(to) {
    now.plot() == to
      and now.moves == was.moves + [Move { from, to, minute: station.now }]
      and held is none
  } else {
    now.plot() == was.plot() and now.moves == was.moves and held == earlier.held.get(was.tag)
  }
}

// Apart from readings and moves, all that jobs can change on a lot's record is the turning clock,
// and all that they can add to its tally is an early turning.
spec fn shows_turning(was: Lot, before: Tally, station: Station, is_turned: Bool) -> Bool {
  now = station.register.lots[was.tag.index()]
  minutes_unturned = if is_turned and was.stage is :drying(_) { 0 } else { was.minutes_unturned }
  if now != Lot { ..was, moves: now.moves, readings: now.readings, minutes_unturned } {
    return false
  }

  after = station.batches[was.tag.index()].trial_tally
  if not is_turned or was.was_measured_dry_before(station.now) { return identical(after, before) }
  identical(after, Tally { ..before, turned_early: after.turned_early })
    and after.turned_early - before.turned_early >= max(0, was.minutes_to_turning())
}
