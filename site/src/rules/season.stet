// A season is a station and the orders that it has been given. It's loaded by playing those again
// from its seed, so nothing that's loaded can have broken a rule. The save has the lots' records
// too, so that a replay which comes out differently can't pass for the same season.
import json { Json }
import ./clock
import ./crew { Hand, Job }
import ./logbook { Event }
import ./lot { Lot }
import ./register { Register, has_same_entries, has_storage_readings, record_goes_forward }
import ./station { Station }
import ./taking_back {
  Obstacle, goes_forward_from_order, station_goes_forward, station_may_go_back,
}
import ./transcript { Transcript }
import ./trials { Tag }
import ./weather
import ./yard { Plot }

pub type Order =
  | spread(Tag, Plot)
  | move(Tag, Plot)
  | cancel_move(Tag)
  | clear(Tag)
  | send(Hand, Job)
  | cover_all
  | uncover_all

pub fn Order.phrase(self) -> Text {
  match self {
    :spread(tag, plot) => "spread {tag.label()} on {plot.label()}"
    :move(tag, to) => "move {tag.label()} to {to.label()}"
    :cancel_move(tag) => "cancel the move of {tag.label()}"
    :clear(tag) => "clear {tag.label()} for storage"
    :send(hand, job) => "send {hand.label} to {job.verb()} {job.target()}"
    :cover_all => "cover the beds"
    :uncover_all => "call off the covering"
  }
}

pub data Given { minute: Int, order: Order }

// The first release's saves have no records.
pub data Saved { seed: Int, now: Int, orders: List<Given>, records: List<Transcript>? = none }
pub Saved is Json

pub type Season {
  seed: Int,
  pub readonly station: Station,
  pub readonly orders: List<Given> = [],
  // The station as it was just before each of those orders.
  before_orders: List<Station> = [],
}
  claim @before_orders.size == @orders.size
  claim every i, before in @before_orders { before.now == @orders[i].minute }
  // Each of those stations led on to the next, and the last one to the present.
  claim every i in 1..@orders.size {
    goes_forward_from_order(@before_orders[i - 1], @orders[i - 1].order, @before_orders[i])
  }
  claim if @orders.last() is some(latest) {
    goes_forward_from_order(@before_orders[@orders.size - 1], latest.order, @station)
  }
  // Not even taking an order back undoes any mishap, failed reading, move, spreading, clearing or
  // lasting verdict. This is the least that's kept, so it holds whichever way the clock has gone.
  claim every method { station_may_go_back(old @station, @station) }
  // What an order goes back to is fixed as it's given, however the season goes on.
  claim every method except [give, put_through, take_back] {
    identical(self, Season { ..old self, station: @station })
  }
  // Only taking an order back winds a season back.
  claim every method except [take_back] {
    every i, was in old @station.register.lots {
      record_goes_forward(was, @station.register.lots[i])
    }
  }
  // Whatever she does, no lot goes into the store on an old reading.
  claim every pub method {
    every i, was in old @station.register.lots {
      if was.stage is not :stored(_, _) and @station.register.lots[i].stage is :stored(_, _) {
        was_measured_lately(was, @station.now)
      }
    }
  }

spec fn was_measured_lately(record: Lot, now: Int) -> Bool {
  record.readings.last() is some(latest) and clock.minutes_worked(latest.minute, now) <= 2 * 60
}

// Where the lots of the first two days were spread, in the order of their tags.
const opening_plots: List<Plot> = [
  Plot { bed: :d, first: 0, size: 2 },
  Plot { bed: :d, first: 2, size: 2 },
  Plot { bed: :b, first: 0, size: 3 },
  Plot { bed: :f, first: 0, size: 1 },
  Plot { bed: :e, first: 0, size: 2 },
  Plot { bed: :g, first: 2, size: 2 },
  Plot { bed: :c, first: 0, size: 2 },
  Plot { bed: :e, first: 2, size: 2 },
]

// This is kept out of the station's file, where it could get round the claims of `pass_minute`.
pub fn run_until(edit station: Station, minute: Int) {
  claim station_goes_forward(old station, station)

  while station.now < minute and not station.is_over() {
    invariant station_goes_forward(old station, station)

    station.pass_minute()
  }
}

// The technician takes over on the third day, just as the first clouds appear.
pub fn Season.new(seed: Int) -> Season {
  var station = Station(seed)
  for index, plot in opening_plots {
    tag = Tag.from_index(index)
    run_until(edit station, tag.trial.arrives)
    station.spread(tag, plot) catch _ { panic("the opening's plots don't overlap") }
  }

  run_until(edit station, weather.first_clouds)
  Season { seed, station }
}

// Returns false, and changes nothing, if the order can't be carried out.
pub fn Season.give(edit self, order: Order) -> Bool {
  spec register = old @station.register
  claim result or identical(self, old self)
  claim every i, was in register.lots { has_same_entries(was, @station.register.lots[i]) }

  // The order is noted, with the station from before it, and the earlier ones are left as they are.
  claim if result {
    @orders == old @orders + [Given { minute: old @station.now, order }]
      and identical(@before_orders, old @before_orders + [old @station])
  }

  // An order to spread, move or clear is refused only by the rules, and acts on the lot it names.
  claim if order is :spread(tag, plot) {
    result == (register.lot(tag).stage is :in_sacks and register.is_free(plot))
      and (not result or @station.register.lot(tag).plot() == plot)
  }

  claim if order is :move(tag, to) {
    result == (register.can_move(tag, to) and not (old @station).is_over())
      and (not result or @station.register.held.get(tag) == to)
  }

  // A move stays on order, with its sections held, unless she cancels it or clears that lot.
  claim every tag, place in register.held {
    order == Order.cancel_move(tag)
      or order == Order.clear(tag)
      or @station.register.held.get(tag) == place
  }

  claim if order is :cancel_move(tag) {
    result == register.held.has(tag) and not @station.register.held.has(tag)
  }

  claim if order is :clear(tag) {
    record = register.lot(tag)
    is_ready = has_storage_readings(record) and was_measured_lately(record, @station.now)
    result == (record.stage is :drying(_) and is_ready)
      and (not result or @station.register.lot(tag).stage is :stored(_, _))
  }

  if order is :clear(tag) and @station.register.lot(tag).needs_fresh_reading(@station.now) {
    return false
  }

  @put_through(order)
}

// A saved order comes straight here, since it may be from before readings could expire.
fn Season.put_through(edit self, order: Order) -> Bool {
  before = copy @station
  carry_out(edit @station, order) catch _ { return false }
  @orders.push(Given { minute: @station.now, order })
  @before_orders.push(before)
  true
}

fn carry_out(edit station: Station, order: Order) {
  match order {
    :spread(tag, plot) => station.spread(tag, plot)
    :move(tag, to) => station.order_move(tag, to)
    :cancel_move(tag) => station.cancel_move(tag)
    :clear(tag) => station.clear(tag)
    :send(hand, job) => station.send(hand, job)
    :cover_all => station.cover_all()
    :uncover_all => station.uncover_all()
  }
}

// This is none if the latest order can be taken back.
pub fn Season.obstacle_to_taking_back(self) -> Obstacle? {
  if @station.is_over() { return :season_over }
  latest = @orders.last() else return :no_order
  taking_back.obstacle(latest, @before_orders[@orders.size - 1], @station)
}

// Goes back to just before the latest order. Returns false, and changes nothing, if it can't.
pub fn Season.take_back(edit self) -> Bool {
  claim result or identical(self, old self)

  // It's refused only for a spreading or a clearing, after 30 minutes, once the season is over, or
  // to keep what's there for good.
  claim result
    == old (@orders.last() is some(latest)
      and latest.order is not :spread(_, _) | :clear(_)
      and @station.now <= latest.minute + 30
      and not @station.is_over()
      and station_may_go_back(@station, @before_orders[@orders.size - 1]))

  // It never gives a lot back the two readings that storage needs.
  claim every i, was in old @station.register.lots {
    has_storage_readings(was) or not has_storage_readings(@station.register.lots[i])
  }

  // It undoes what `give` noted, and goes back to that order's minute.
  claim if result and (old @orders).last() is some(latest) {
    @station.now == latest.minute
      and @orders + [latest] == old @orders
      and identical(@before_orders + [@station], old @before_orders)
  }

  if @obstacle_to_taking_back() is not none { return false }
  proof taking_back.storage_readings_still_hold(@before_orders[@orders.size - 1], @station)
  @station = @before_orders.pop() else panic("each order has the station from before it")
  _ = @orders.pop()
  true
}

// Lets this many minutes pass, or fewer if something needs attention. Returns what happened.
pub fn Season.advance(edit self, minutes: Int) -> List<Event> {
  var events = List<Event>()
  for _ in 0..minutes {
    invariant station_goes_forward(old @station, @station)
    invariant if @orders.last() is some(latest) {
      goes_forward_from_order(@before_orders[@orders.size - 1], latest.order, @station)
    }

    logged = @station.log.size
    @station.pass_minute()
    events += @station.log[logged..].map(entry => entry.event)
    if @station.is_over() or events.any(event => event.needs_attention()) { break }
  }

  events
}

// Once an order has been taken back, the season is just as if she had never given it.
pub proof fn taking_back_leaves_no_trace(start: Season, order: Order, minutes: Int) {
  claim if after_slip(start, order, minutes) is some(season) { identical(season, start) }
}

fn after_slip(start: Season, order: Order, minutes: Int) -> Season? {
  var season = copy start
  if not season.give(order) { return none }
  _ = season.advance(minutes)
  if season.take_back() { season } else { none }
}

pub fn Season.saved(self) -> Saved {
  claim result.records is some(records) and are_transcripts(records, @station.register)

  Saved {
    seed: @seed,
    now: @station.now,
    orders: @orders,
    records: @station.register.transcripts(),
  }
}

// Whether this save can take the place of an earlier one, with nothing lost.
pub fn Saved.continues(self, earlier: Saved) -> Bool {
  claim if result and earlier.records is some(records) {
    @records is some(later) and later.size == records.size and every i, was in records {
      later[i].wet_minutes.starts_with(was.wet_minutes)
        and later[i].missed_turns.starts_with(was.missed_turns)
        and later[i].moves.starts_with(was.moves)
    }
  }

  if @seed != earlier.seed or @now < earlier.now or not @orders.starts_with(earlier.orders) {
    return false
  }

  records = earlier.records else return true
  later = @records else return false
  later.size == records.size and every i in 0..records.size { records[i].leads_to(later[i]) }
}

spec fn are_transcripts(records: [Transcript], register: Register) -> Bool {
  records.size == register.lots.size and every i, lot in register.lots {
    records[i].tag == lot.tag
      and records[i].wet_minutes == lot.wet_minutes
      and records[i].missed_turns == lot.missed_turns
      and records[i].moves == lot.moves
      and records[i].readings.map(it => (it.minute, it.tenths))
        == lot.readings.map(it => (it.minute, it.tenths))
  }
}

// This is none if the orders couldn't have been given, or no longer lead to the saved records.
pub fn Season.restore(saved: Saved) -> Season? {
  claim if result is some(season) and saved.records is some(records) {
    are_transcripts(records, season.station.register)
  }

  var season = Season(saved.seed)
  for given in saved.orders {
    run_until(edit season.station, given.minute)
    if season.station.now != given.minute or not season.put_through(given.order) { return none }
  }

  run_until(edit season.station, saved.now)
  if season.station.now != saved.now { return none }
  if saved.records is not none and season.saved().records != saved.records { return none }
  season
}
