// What stops an order from being taken back.
import ./lot { Lot }
import ./moisture { Reading }
import ./register { has_storage_readings, record_goes_forward }
import ./season { Given, Order }
import ./standing { Standing, verdict_goes_forward }
import ./station { Station }
import ./trials { Tag, Trial }

pub const minutes_to_take_back = 30

pub type Obstacle =
  | season_over
  | no_order
  | spreading
  | clearing
  | too_old
  | wetted(Tag)
  | missed_turning(Tag)
  | moved(Tag)
  | failed_reading(Tag)
  | spoiled(Trial)
  | final(Trial)

pub fn Obstacle.sentence(self) -> Text {
  match self {
    :season_over => "The season is over, so nothing can be taken back."
    :no_order => "There's no order to take back."
    :spreading => "A spreading can't be taken back."
    :clearing => "A clearing can't be taken back."
    :too_old => "Too old to take back: it's been over {minutes_to_take_back} minutes."
    :wetted(tag) => "Can't take back: {tag.label()} has since been rained on."
    :missed_turning(tag) => "Can't take back: {tag.label()} has since missed a turning."
    :moved(tag) => "Can't take back: {tag.label()} has since been moved."
    :failed_reading(tag) => "Can't take back: {tag.label()} has since measured out of range."
    :spoiled(trial) => "Can't take back: a gap has since spoiled “{trial.title}”."
    :final(trial) => "Can't take back: the verdict on “{trial.title}” is now final."
  }
}

// What stops the `present` station from going back to `before`, as it was just before the order.
pub fn obstacle(given: Given, before: Station, present: Station) -> Obstacle? {
  claim if goes_forward_from_order(before, given.order, present) {
    (result is none)
      == (given.order is not :spread(_, _) | :clear(_)
        and present.now <= given.minute + 30
        and station_may_go_back(present, before))
  }

  if given.order is :spread(_, _) { return :spreading }
  if given.order is :clear(_) { return :clearing }
  if present.now - given.minute > minutes_to_take_back { return :too_old }

  // These are there for good, and going back would erase them.
  for i, record in present.register.lots {
    was = before.register.lots[i]
    if record.wet_minutes != was.wet_minutes { return :wetted(record.tag) }
    if record.missed_turns != was.missed_turns { return :missed_turning(record.tag) }
    if record.moves != was.moves { return :moved(record.tag) }
    if record.has_failed_reading_after(was.readings.size) { return :failed_reading(record.tag) }
  }

  for i, trial in Trial.all {
    (standing, was) = (present.standings[i], before.standings[i])
    if standing.spoilings() != was.spoilings() { return :spoiled(trial) }
    if standing.is_final() != was.is_final() { return :final(trial) }
  }

  none
}

// The spec functions below compare two stations in one of two ways. Those with `goes_forward` in
// their names say what the passing of time keeps, and take the earlier one first. Those with
// `may_go_back` say what has to survive when the clock is put back, so they take the later one
// first, as the one that's being left.

// Going forward, nothing is taken off a record or a verdict, and no lot is spread or stored.
pub spec fn station_goes_forward(earlier: Station, later: Station) -> Bool {
  (every i, was in earlier.register.lots {
    now = later.register.lots[i]
    record_goes_forward(was, now) and has_same_spreading_and_clearing(was, now)
  })
    and every i, was in earlier.standings {
      verdict_goes_forward(was.comparison, later.standings[i].comparison)
    }
}

spec fn has_same_spreading_and_clearing(one: Lot, other: Lot) -> Bool {
  other.spread() == one.spread() and (other.stage is :stored(_, _)) == (one.stage is :stored(_, _))
}

// That holds from just before an order until the next, unless the order spreads or clears a lot.
pub spec fn goes_forward_from_order(before: Station, order: Order, later: Station) -> Bool {
  order is :spread(_, _) | :clear(_) or station_goes_forward(before, later)
}

// Going back loses nothing that's there for good: every wetting, missed turning, move and failed
// reading of `from` is in `to`, no spreading or clearing is undone, a spoiled trial is still
// spoiled by all that it was, and a final verdict is unchanged.
pub spec fn station_may_go_back(from: Station, to: Station) -> Bool {
  (every i, record in from.register.lots { record_may_go_back(record, to.register.lots[i]) })
    and every i, standing in from.standings { verdict_may_go_back(standing, to.standings[i]) }
}

spec fn record_may_go_back(from: Lot, to: Lot) -> Bool {
  to.wet_minutes.starts_with(from.wet_minutes)
    and to.missed_turns.starts_with(from.missed_turns)
    and to.moves.starts_with(from.moves)
    and readings_may_go_back(from.readings, to.readings)
    and (from.spread() is none or to.spread() == from.spread())
    and (from.stage is not :stored(_, _) or to == from)
}

// Any reading can be lost but a failed one, which is outside 10.0% to 12.0% when the one before it
// was inside.
spec fn readings_may_go_back(from: [Reading], to: [Reading]) -> Bool {
  every i in 1..from.size {
    has_failed = 100 <= from[i - 1].tenths <= 120 and not 100 <= from[i].tenths <= 120
    not has_failed or (i < to.size and to[i] == from[i])
  }
}

// A spoiled or final verdict has to hold just as it would if time had gone forward.
spec fn verdict_may_go_back(from: Standing, to: Standing) -> Bool {
  verdict = from.comparison else return true
  is_lasting = verdict.verdict() == :spoiled or verdict.is_final
  not is_lasting or verdict_goes_forward(verdict, to.comparison)
}

// Unless a reading fails or rain falls, a lot that has the two readings for storage keeps them.
pub proof fn storage_readings_still_hold(earlier: Station, later: Station) {
  require station_goes_forward(earlier, later) and station_may_go_back(later, earlier)
  claim every i, now in later.register.lots {
    has_storage_readings(now) or not has_storage_readings(earlier.register.lots[i])
  }

  prove every i, now in later.register.lots {
    has_storage_readings(now) or not has_storage_readings(earlier.register.lots[i])
  } by {
    if has_storage_readings(earlier.register.lots[i]) {
      stays_in_range(earlier.register.lots[i].readings, now.readings, now.readings.size - 1)
    }
  }
}

proof fn stays_in_range(earlier: [Reading], later: [Reading], last: Int) {
  require 2 <= earlier.size <= last + 1 <= later.size
    and later.starts_with(earlier)
    and readings_may_go_back(later, earlier)
  require 100 <= earlier[earlier.size - 1].tenths <= 120
  require every i in 1..later.size { later[i - 1].minute < later[i].minute }
  claim every i in earlier.size - 1..=last {
    100 <= later[i].tenths <= 120 and later[i].minute >= earlier[earlier.size - 1].minute
  }

  decreases last

  if last >= earlier.size { stays_in_range(earlier, later, last - 1) }
}
