// A referee follows whole seasons of erratic orders a minute at a time, and keeps her own account
// of what each verdict should go by.
import random { Rng }
import ./comparison { Aspect, Comparison, Handling }
import ./crew { Hand, Job }
import ./placing
import ./season { Order, Season }
import ./station { Station }
import ./steward
import ./trials { Tag, Trial, lot_count }

// Any order that bears on one lot, which may well be refused.
fn whim(edit rng: Rng, station: Station) -> Order? {
  tag = Tag.from_index(rng.below(lot_count))
  plot = station.register.lot(tag).plot() else return Order.spread(
    tag,
    try placing.suggest(station.register, tag, tag.protocol().sections),
  )

  jobs = [Job.turn(tag), :measure(tag), :cover(plot.bed), :uncover(plot.bed)]
  if rng.chance(0.2) {
    Order.clear(tag)
  } else {
    Order.send(Hand.all[rng.below(3)], jobs[rng.below(4)])
  }
}

fn give_orders(edit season: Season, edit rng: Rng) {
  if season.station.sky() is :building(_) and rng.chance(0.3) { expect season.give(:cover_all) }
  if rng.chance(0.01) and whim(edit rng, season.station) is some(order) { _ = season.give(order) }
}

// What a lot has suffered. She stops writing when she sees the meter show 12.0% or less.
data Account { wet: List<Int> = [], missed: Int = 0, is_dry: Bool = false }

fn gaps_now(station: Station, trial: Trial) -> List<Int> {
  lots = trial.tags().map(tag => Handling {
    lot: station.register.lot(tag),
    sun_lost: station.batches[tag.index()].sun_lost(),
    extras: station.batches[tag.index()].extras(),
  })

  (comparison.compare(lots[0], lots[1]) else panic("both are spread")).checks.map(
    check => check.gap
  )
}

data Referee {
  accounts: List<Account>,
  finals: List<Comparison?>,
  // When she first saw each gap at its spoiling limit.
  spoilings: Map<(Trial, Aspect), Int> = Map(),
}

fn Referee.look(edit self, station: Station) {
  for i, record in station.register.lots {
    if @accounts[i].is_dry { continue }
    @accounts[i] = Account {
      wet: record.wet_minutes,
      missed: record.missed_turns.size,
      is_dry: record.readings.last() is some(it) and it.tenths <= 120,
    }
  }

  for i, trial in Trial.all {
    now = station.comparison(trial) else continue
    (one, other) = (@accounts[2 * i], @accounts[2 * i + 1])
    if @finals[i] is some(final) {
      expect now == final
      continue
    }

    shared = one.wet.count(minute => other.wet.has(minute))
    expect now.checks[0].gap == one.wet.size + other.wet.size - 2 * shared
    expect now.checks[1].gap == (one.missed - other.missed).abs()
    expect now.checks[2..].map(check => check.gap) == gaps_now(station, trial)[2..]
    expect now.is_final == (one.is_dry and other.is_dry)
    if one.is_dry and other.is_dry { @finals[i] = now }
    @look_for_spoilings(now, station.now)
  }
}

fn Referee.look_for_spoilings(edit self, now: Comparison, minute: Int) {
  for check in now.checks {
    if check.gap >= check.aspect.spoiled_at {
      _ = @spoilings.get_or_insert((now.trial, check.aspect), minute)
    }
  }

  aspects = Aspect.all.filter(aspect => @spoilings.has((now.trial, aspect)))
  expect (now.verdict() == :spoiled) == not aspects.is_empty()
  expect now.spoiled_since() == aspects.filter_map(it => @spoilings.get((now.trial, it))).min()
  if aspects.is_empty() { return }
  expect now.summary() == "Confounded by {aspects.map(aspect => aspect.fault).join(" and ")}"
}

test "in every minute of a season, each verdict goes by what the referee has seen" {
  set_time_limit(240s)
  seed = each(1..=8)
  var season = Season(seed), rng = random.new(seed)
  var referee = Referee {
    accounts: List.filled(lot_count, Account {}),
    finals: Trial.all.map(_ => none),
  }

  while not season.station.is_over() {
    give_orders(edit season, edit rng)

    // In the last two seasons, lots are moved about too.
    if seed > 6 and rng.chance(0.05) { _ = season.give(steward.whim(edit rng, season)) }
    referee.look(season.station)
    _ = season.advance(1)
  }

  // The season has to have put the rules to the test.
  expect referee.finals.count(it => it is not none) >= 4
  expect any i, record in season.station.register.lots {
    record.missed_turns.size > referee.accounts[i].missed
  }
}
