// What stops an order from being taken back.
import ./register { keeps_record, has_storage_readings }
import ./season { Given, Order }
import ./standing { Standing, keeps_verdict }
import ./lot { Lot }
import ./moisture { Reading }
import ./station { Station }
import ./trials { Tag, Trial }

pub const minutes_to_take_back = 30

pub type Obstacle =
  | season_over
  | no_order
  | spreading
  | clearing
  | too_old
  | wetted(Tag)
  | missed_turning(Tag)
  | moved(Tag)
  | failed_reading(Tag)
  | spoiled(Trial)
  | final(Trial)

pub fn Obstacle.sentence(self) -> Text {
  match self {
    :season_over => "The season is over, so nothing can be taken back."
    :no_order => "There's no order to take back."
    :spreading => "A spreading can't be taken back."
    :clearing => "A clearing can't be taken back."
    :too_old => "Too old to take back: it's been over {minutes_to_take_back} minutes."
    :wetted(tag) => "Can't take back: {tag.label()} has since been rained on."
    :missed_turning(tag) => "Can't take back: {tag.label()} has since missed a turning."
    :moved(tag) => "Can't take back: {tag.label()} has since been moved."
    :failed_reading(tag) => "Can't take back: {tag.label()} has since measured out of range."
    :spoiled(trial) => "Can't take back: a gap has since spoiled “{trial.title}”."
    :final(trial) => "Can't take back: the verdict on “{trial.title}” is now final."
  }
}

// `before` is the station just before the order was given.
pub fn obstacle(given: Given, before: Station, station: Station) -> Obstacle? {
  claim if could_follow(before, given.order, station) {
    (result is none)
      == (given.order is not :spread(_, _) | :clear(_)
        and station.now <= given.minute + 30
        and keeps_what_lasts(station, before))
  }

  if given.order is :spread(_, _) { return :spreading }
  if given.order is :clear(_) { return :clearing }
  if station.now - given.minute > minutes_to_take_back { return :too_old }

  // These are there for good, and going back would erase them.
  for i, record in station.register.lots {
    was = before.register.lots[i]
    if record.wet_minutes != was.wet_minutes { return :wetted(record.tag) }
    if record.missed_turns != was.missed_turns { return :missed_turning(record.tag) }
    if record.moves != was.moves { return :moved(record.tag) }
    if record.has_failed_reading_after(was.readings.size) { return :failed_reading(record.tag) }
  }

  for i, trial in Trial.all {
    (standing, was) = (station.standings[i], before.standings[i])
    if standing.spoilings() != was.spoilings() { return :spoiled(trial) }
    if standing.is_final() != was.is_final() { return :final(trial) }
  }

  none
}

// Every wetting, missed turning, move and failed reading is still there, no spreading or clearing
// is undone, a spoiled trial is still spoiled by all that it was, and a final verdict is unchanged.
pub spec fn keeps_what_lasts(was: Station, now: Station) -> Bool {
  (every i, record in was.register.lots { keeps_entries(record, now.register.lots[i]) })
    and every i, standing in was.standings { keeps_outcome(standing, now.standings[i]) }
}

spec fn keeps_entries(was: Lot, now: Lot) -> Bool {
  now.wet_minutes.starts_with(was.wet_minutes)
    and now.missed_turns.starts_with(was.missed_turns)
    and now.moves.starts_with(was.moves)
    and keeps_failed_readings(was.readings, now.readings)
    and (was.spread() is none or now.spread() == was.spread())
    and (was.stage is not :stored(_, _) or now == was)
}

// A reading has failed if it's outside 10.0% to 12.0%, and the one before it was inside.
spec fn keeps_failed_readings(was: [Reading], now: [Reading]) -> Bool {
  every i in 1..was.size {
    has_failed = 100 <= was[i - 1].tenths <= 120 and not 100 <= was[i].tenths <= 120
    not has_failed or (i < now.size and now[i] == was[i])
  }
}

spec fn keeps_outcome(was: Standing, now: Standing) -> Bool {
  verdict = was.comparison else return true
  is_lasting = verdict.verdict() == :spoiled or verdict.is_final
  not is_lasting or keeps_verdict(verdict, now.comparison)
}

// What holds between the station just before an order and that station until the next order.
pub spec fn could_follow(before: Station, order: Order, later: Station) -> Bool {
  order is :spread(_, _) | :clear(_) or goes_on(before, later)
}

// Nothing is taken off a record or a verdict, and no lot is spread or stored.
pub spec fn goes_on(before: Station, later: Station) -> Bool {
  (every i, was in before.register.lots { lot_goes_on(was, later.register.lots[i]) })
    and every i, was in before.standings {
      keeps_verdict(was.comparison, later.standings[i].comparison)
    }
}

spec fn lot_goes_on(was: Lot, now: Lot) -> Bool {
  keeps_record(was, now)
    and now.spread() == was.spread()
    and (now.stage is :stored(_, _)) == (was.stage is :stored(_, _))
}

// Unless a reading fails or rain falls, a lot that has the two readings for storage keeps them.
pub proof fn storage_readings_still_hold(before: Station, later: Station) {
  require goes_on(before, later) and keeps_what_lasts(later, before)
  claim every i, now in later.register.lots {
    has_storage_readings(now) or not has_storage_readings(before.register.lots[i])
  }

  prove every i, now in later.register.lots {
    has_storage_readings(now) or not has_storage_readings(before.register.lots[i])
  } by {
    if has_storage_readings(before.register.lots[i]) {
      stays_in_range(before.register.lots[i].readings, now.readings, now.readings.size - 1)
    }
  }
}

proof fn stays_in_range(was: [Reading], now: [Reading], last: Int) {
  require 2 <= was.size <= last + 1 <= now.size
    and now.starts_with(was)
    and keeps_failed_readings(now, was)
  require 100 <= was[was.size - 1].tenths <= 120
  require every i in 1..now.size { now[i - 1].minute < now[i].minute }
  claim every i in was.size - 1..=last {
    100 <= now[i].tenths <= 120 and now[i].minute >= was[was.size - 1].minute
  }

  decreases last

  if last >= was.size { stays_in_range(was, now, last - 1) }
}
