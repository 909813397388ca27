// A referee follows whole seasons of erratic orders a minute at a time, and keeps her own account
// of what each verdict should go by.
import random
import ../helpers/erratic { handling_order, moving_order }
import ../helpers/seasons { heeding_clouds, play_until }
import ./clock
import ./comparison { Aspect, Comparison }
import ./crew { Hand }
import ./handling { Handling, Tally }
import ./lot { Lot }
import ./moisture
import ./season { Order, Season }
import ./station { Station }
import ./sun
import ./trials { Tag, Trial }
import ./yard { Bed }

// Minutes of handling, as she has counted them.
data Count { trees: F64, sheets: Int, nights: Int, early: Int }

fn Count.handling(self, record: Lot) -> Handling {
  tally = Tally {
    under_trees: @trees,
    under_sheets: @sheets,
    open_at_night: @nights,
    turned_early: @early,
  }

  Handling { lot: record, tally }
}

// She works out the table's figures herself, in whole turnings and whole minutes.
fn Count.figures(self, tag: Tag) -> List<(Aspect, Int)> {
  [
    (:extra_turning, @early / tag.protocol().turn_every),
    (:trees, @trees.round().to_int() else panic("it's finite")),
    (:sheets, @sheets),
    (:night, @nights),
  ]
}

fn expect_figures(now: Comparison, counts: [Count]) {
  figures = now.trial.tags().map(tag => counts[tag.index()].figures(tag))
  for i, (aspect, one) in figures[0] {
    other = figures[1][i].1
    check = now.checks.first_where(it => it.aspect == aspect) else panic("each aspect is checked")
    expect check.gap == (one - other).abs()
    expect [check.control, check.treatment] == [one, other].map(it => figure_text(aspect, it))
  }
}

fn figure_text(aspect: Aspect, figure: Int) -> Text {
  if aspect == :extra_turning { return "{figure}" }
  if figure == 0 { "None" } else { clock.span_text(figure) }
}

// What a lot has suffered. She stops writing when she sees the meter show 12.0% or less.
data Account { wet: List<Int> = [], missed: Int = 0, count: Count, is_dry: Bool = false }

data Referee {
  accounts: List<Account>,
  // A bed's harm goes by the sun that's lost while both lots are on the beds, dry or not.
  for_harm: List<Count>,
  // Whether the technician last asked for a bed to be covered, until the routine next takes over.
  wishes: Map<Bed, Bool> = Map(),
  finals: List<Comparison?> = Trial.all.map(_ => none),
  // When she first saw each gap at its spoiling limit.
  spoilings: Map<(Trial, Aspect), Int> = Map(),
  // The minutes in which an order departed from the routine, for a lot whose partner was dry.
  departures: Int = 0,
}

// She takes over the station's counts for the two days before the technician's first order.
fn Referee.new(station: Station) -> Referee {
  counts = station.batches.map(it => Count {
    trees: it.trial_tally.under_trees,
    sheets: it.trial_tally.under_sheets,
    nights: it.trial_tally.open_at_night,
    early: it.trial_tally.turned_early,
  })

  Referee { accounts: counts.map(count => Account { count }), for_harm: counts }
}

fn Referee.give(edit self, edit season: Season, order: Order) {
  if not season.give(order) { return }
  match order {
    :send(_, :cover(bed)) => @wishes[bed] = true
    :send(_, :uncover(bed)) => @wishes[bed] = false
    :cover_all | :uncover_all => @wishes = Map.of(Bed.all, bed => (bed, order == Order.cover_all))
    else => {}
  }
}

fn Referee.watch_a_minute(edit self, edit season: Season) {
  var hands = copy season.station.crew
  finishing = hands.pass_minute().map(it => it.job)
  for record in season.station.register.lots {
    @count(
      season.station,
      record,
      finishing.has(:turn(record.tag)) or finishing.has(:move(record.tag)),
    )
  }

  had_clouds = season.station.sky() != :clear
  _ = season.advance(1)
  is_dawn_or_dusk = [7 * 60, 17 * 60].has(season.station.now % (24 * 60))
  if is_dawn_or_dusk or had_clouds { @wishes = Map() }
}

// Counts the minute that's about to pass.
fn Referee.count(edit self, station: Station, record: Lot, is_turned: Bool) {
  plot = record.plot() else return
  (is_day, is_covered) =
    (7 * 60 <= station.now % (24 * 60) < 17 * 60, station.covered.has(plot.bed))
  is_partner_out = station.register.lot(record.tag.partner()).stage is :drying(_)
  (sheet, night) =
    (if is_day and is_covered { 1 } else { 0 }, if is_day or is_covered { 0 } else { 1 })
  shade = if is_day and not is_covered { sun.tree_shade(plot, station.now) } else { 0.0 }
  if is_partner_out {
    @for_harm[record.tag.index()].trees += shade
    @for_harm[record.tag.index()].sheets += sheet
  }

  if @accounts[record.tag.index()].is_dry { return }
  is_partner_dry = @accounts[record.tag.partner().index()].is_dry
  edit count = @accounts[record.tag.index()].count
  if is_turned {
    count.early += max(0, record.minutes_to_turning() - if is_day { 1 } else { 0 })
  }

  if is_partner_dry {
    if station.sky() != :clear or @wishes.get(plot.bed) != is_covered { return }
    @departures += sheet + night
  } else if is_partner_out {
    count.trees += shade
  } else {
    return
  }

  count.sheets += sheet
  count.nights += night
}

fn gaps(station: Station, trial: Trial, counts: [Count]) -> Comparison {
  lots = trial.tags().map(tag => counts[tag.index()].handling(station.register.lot(tag)))
  comparison.compare(lots[0], lots[1]) else panic("both are spread")
}

fn Referee.look(edit self, station: Station) {
  for i, record in station.register.lots {
    edit account = @accounts[i]
    if account.is_dry { continue }
    account.wet = record.wet_minutes
    account.missed = record.missed_turns.size
    account.is_dry = record.readings.last() is some(it) and it.tenths <= 120
  }

  counts = @accounts.map(it => it.count)
  for i, trial in Trial.all {
    now = station.comparison(trial) else continue
    if station.now % 30 == 0 { @look_at_harm(station, trial) }
    (one, other) = (@accounts[2 * i], @accounts[2 * i + 1])
    if @finals[i] is some(final) {
      expect now == final
      continue
    }

    shared = one.wet.count(minute => other.wet.has(minute))
    expect now.checks[0].gap == one.wet.size + other.wet.size - 2 * shared
    expect now.checks[1].gap == (one.missed - other.missed).abs()
    expect now.checks[2..] == gaps(station, trial, counts).checks[2..]
    expect_figures(now, counts)
    expect now.is_final == (one.is_dry and other.is_dry)
    if one.is_dry and other.is_dry { @finals[i] = now }
    @look_for_spoilings(now, station.now)
  }
}

fn Referee.look_at_harm(self, station: Station, trial: Trial) {
  times = if gaps(station, trial, @for_harm).verdict() == :spoiled { 1.0 } else { 2.0 }
  for tag in trial.tags() {
    plot = station.register.lot(tag).plot() else continue
    regained = 300.0 * moisture.soaking(station.estimate(tag).percent, trials.depth_mm(plot.size))
    expect F64(station.harm_to(tag)) == times * max(1.0, regained.round())
  }
}

fn Referee.look_for_spoilings(edit self, now: Comparison, minute: Int) {
  for check in now.checks {
    if check.gap >= check.aspect.spoiled_at {
      _ = @spoilings.get_or_insert((now.trial, check.aspect), minute)
    }
  }

  aspects = Aspect.all.filter(aspect => @spoilings.has((now.trial, aspect)))
  expect (now.verdict() == :spoiled) == not aspects.is_empty()
  expect now.spoiled_since() == aspects.filter_map(it => @spoilings.get((now.trial, it))).min()
  if aspects.is_empty() { return }
  expect now.summary() == "Confounded by {aspects.map(aspect => aspect.fault).join(" and ")}"
}

test "in every minute of a season, each verdict goes by what the referee has seen" {
  set_time_limit(240s)
  seed = each(1..=10)
  var season = Season(seed), rng = random.new(seed), referee = Referee(season.station)
  while not season.station.is_over() {
    if season.station.sky() is :building(_) and rng.chance(0.3) {
      referee.give(edit season, :cover_all)
    }

    if rng.chance(0.01) and handling_order(edit rng, season.station) is some(order) {
      referee.give(edit season, order)
    }

    // In the last four seasons lots are moved about too, and in two all the sheets go on and off.
    if seed > 6 and rng.chance(0.05) { referee.give(edit season, moving_order(edit rng, season)) }
    if seed > 8 and rng.chance(0.002) {
      referee.give(edit season, if rng.chance(0.5) { :cover_all } else { :uncover_all })
    }

    referee.look(season.station)
    referee.watch_a_minute(edit season)
  }

  // The season has to have put the rules to the test.
  expect referee.finals.count(it => it is not none) >= 4 and referee.departures > 0
  expect any i, record in season.station.register.lots {
    record.missed_turns.size > referee.accounts[i].missed
  }
}

test "a turning that's finished in the minute of the dry reading counts, whoever is first in the crew" {
  (turner, measurer) = each((Hand.almaz, Hand.chaltu), (Hand.chaltu, Hand.almaz))
  thin = Tag { trial: :washed_depth, arm: :control }

  // L03 is about to read dry, and its next turning isn't due for an hour.
  var start = heeding_clouds(3, clock.at(4, 11, minutes: 10))
  expect start.give(:send(:tolosa, :turn(thin)))
  _ = start.advance(60)
  var lags = Set<Int>()
  for delay in 0..10 {
    var season = copy start
    expect season.give(:send(turner, :turn(thin)))
    _ = season.advance(delay)
    expect season.give(:send(measurer, :measure(thin)))
    play_until(edit season, it => it.station.register.lot(thin).minutes_unturned == 0)
    dry_at = season.station.register.lot(thin).measured_dry_at()
    lags.add(season.station.now - (dry_at else season.station.now + 1))
    is_counted = season.station.batches[thin.index()].trial_tally.turned_early
      > start.station.batches[thin.index()].trial_tally.turned_early
    expect is_counted == (dry_at is none or dry_at == season.station.now)
  }

  expect [-1, 0, 1].all(lag => lags.has(lag))
}
