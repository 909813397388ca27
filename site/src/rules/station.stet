// The whole station, which moves on a minute at a time. The same seed and the same orders always
// give the same season.
import random { Rng }
import ./batch { Batch, Exposure, Tally }
import ./clock
import ./comparison { Comparison, Handling, fits_records }
import ./cover { Risk }
import ./crew { Chore, Crew, Finished, Hand, Job, only_idle_hands_changed }
import ./logbook { Entry, Event }
import ./lot { Lot, Move }
import ./moisture { Conditions, Estimate }
import ./register { Register, has_same_entries, misses_next_minute, record_goes_forward }
import ./routine
import ./standing { Standing, verdict_goes_forward }
import ./sun
import ./trials { Tag, Trial }
import ./weather { Sky, Weather }
import ./yard { Bed, Plot }

pub const season_ends = clock.at(weather.last_day, 18)

const minutes_to_turn_a_section = 5
const minutes_to_measure = 12
const minutes_to_gather_or_spread_a_section = 5
const minutes_to_uncover = 4

pub type Station {
  pub readonly now: Int,
  pub readonly register: Register,
  pub readonly batches: List<Batch>,
  pub readonly crew: Crew,
  // The beds that have a sheet on, and those that the crew has been told should have one.
  pub readonly covered: List<Bed> = [],
  pub readonly to_cover: List<Bed> = [],
  pub readonly log: List<Entry> = [],
  pub readonly standings: List<Standing>,
  weather: Weather,
  meter_errors: Rng,
}
  // Each lot has its own coffee, so measuring one lot gives no reading for another.
  claim @batches.size == @register.lots.size
  claim every i, batch in @batches { batch.beans.tag == @register.lots[i].tag }
  // No trial has a verdict until both its lots have been spread.
  claim @standings.size == Trial.all.size
  claim every i, record in @register.lots {
    @standings[i / 2].comparison is none or record.spread() is not none
  }
  // No reading is dated in the future, where later rain wouldn't void it.
  claim every lot in @register.lots {
    every reading in lot.readings { reading.minute <= @now }
  }
  // The coffee changes only as it dries.
  claim every method except [dry, pass_minute] {
    every i, was in old @batches { identical(@batches[i].beans, was.beans) }
  }
  // Neither time nor any order takes anything off a lot's record.
  claim every method {
    every i, was in old @register.lots { record_goes_forward(was, @register.lots[i]) }
  }
  // Only the order to clear a lot stores one.
  claim every method except [clear] {
    every i, was in old @register.lots {
      was.stage is :stored(_, _) or @register.lots[i].stage is not :stored(_, _)
    }
  }
  // No order makes time pass, puts a sheet on, moves a lot, writes on a record or restarts a
  // turning clock.
  claim every pub method except [pass_minute] {
    @now == old @now
      and @covered == old @covered
      and every i, was in old @register.lots { has_same_entries(was, @register.lots[i]) }
  }
  // Once a lot is measured dry, nothing more is counted against it, nor tree shade against its
  // partner.
  claim every pub method {
    every i, was in old @register.lots {
      if was.measured_dry_at() is not none {
        partner = was.tag.partner().index()
        identical(@batches[i].tally, (old @batches)[i].tally)
          and identical(
            @batches[partner].tally.under_trees,
            (old @batches)[partner].tally.under_trees,
          )
      }
    }
  }
  // No order adds to what's counted, or takes from it.
  claim every pub method except [pass_minute] {
    every i, was in old @batches { identical(@batches[i].tally, was.tally) }
  }
  // Neither time nor any order mends a spoiled trial, or changes a final verdict.
  claim every method {
    every i, was in old @standings {
      verdict_goes_forward(was.comparison, @standings[i].comparison)
    }
  }
  // Until it's final, a verdict keeps up with the records.
  claim every pub method {
    every i, was in old @standings {
      if (old self).is_judged(i) and not was.is_final() { @is_judged(i) }
    }
  }

spec fn Station.is_judged(self, trial: Int) -> Bool {
  require 0 <= trial < Trial.all.size

  fits_records(
    @standings[trial].comparison,
    @register.lots[2 * trial],
    @register.lots[2 * trial + 1],
  )
}

pub fn Station.new(seed: Int) -> Station {
  claim every record in result.register.lots { record == Lot { tag: record.tag } }
  claim every i in 0..Trial.all.size { result.is_judged(i) }

  var paces = random.stream(seed, 1)
  register = Register()
  batches = register.lots.map(it => Batch(it.tag, 0.88 + 0.24 * paces.float()))
  Station {
    now: clock.work_starts,
    register,
    batches,
    crew: Crew(),
    standings: Trial.all.map(trial => Standing(trial)),
    weather: Weather(seed),
    meter_errors: random.stream(seed, 2),
  }
}

pub fn Station.sky(self) -> Sky { @weather.sky(@now) }

pub fn Station.cloud(self) -> F64 { @weather.cloud(@now) }

pub fn Station.estimate(self, tag: Tag) -> Estimate { @batches[tag.index()].estimate }

pub fn Station.is_over(self) -> Bool {
  @now >= season_ends or @register.lots.all(record => record.stage is :stored(_, _))
}

pub fn Station.comparison(self, trial: Trial) -> read Comparison? {
  @standings[Int(trial)].comparison
}

fn Station.judge_trials(edit self) {
  claim identical(self, Station { ..old self, standings: @standings })
  claim every i, was in old @standings { was.is_final() or @is_judged(i) }

  for i, trial in Trial.all {
    @standings[i].update(
      @handling(Tag { trial, arm: :control }),
      @handling(Tag { trial, arm: :treatment }),
      @now,
    )
  }
}

// This goes by the gaps as they are now, over the lots' whole records and without their Extras, and
// not by the verdict. Saved seasons were played that way, and would come out differently by any
// other.
fn Station.is_written_off(self, trial: Trial) -> Bool {
  gaps = comparison.compare(
    @handling_for_harm(Tag { trial, arm: :control }),
    @handling_for_harm(Tag { trial, arm: :treatment }),
  )
  gaps is some(it) and it.verdict() == :spoiled
}

fn Station.handling_for_harm(self, tag: Tag) -> Handling {
  Handling { lot: @register.lot(tag), sun_lost: @batches[tag.index()].harm_tally.sun_lost() }
}

fn Station.handling(self, tag: Tag) -> Handling {
  Handling {
    lot: @register.lot(tag),
    sun_lost: @batches[tag.index()].tally.sun_lost(),
    extras: @batches[tag.index()].extras(),
  }
}

// The harm is what half an hour of rain would put back into the lot, in tenths of a point. So dry,
// thin layers come first. It counts double while there's still a comparison to spoil.
pub fn Station.harm_to(self, tag: Tag) -> Size {
  plot = @register.lot(tag).plot() else return 0
  regained = 300.0 * moisture.soaking(@estimate(tag).percent, trials.depth_mm(plot.size))
  tenths = regained.round().to_int_clamped(1, 1000)
  if @is_written_off(tag.trial) { tenths } else { 2 * tenths }
}

// Those of these beds that are open and have coffee on them.
pub fn Station.risks(self, beds: [Bed]) -> List<Risk> {
  open = beds.filter(bed => not @covered.has(bed) and @register.is_in_use(bed))
  open.map(bed => Risk { bed, harm: @register.tags_on(bed).sum(tag => @harm_to(tag)) })
}

// This is none if the job can't be done now, as when a lot to be turned is under a sheet.
pub fn Station.chore_for(self, job: Job) -> Chore? {
  match job {
    :turn(tag) => {
      plot = try @register.lot(tag).plot()
      if @covered.has(plot.bed) { return none }
      Chore { job, place: plot.stand(), minutes: plot.size * minutes_to_turn_a_section }
    }
    :measure(tag) => Chore {
      job,
      place: (try @register.lot(tag).plot()).stand(),
      minutes: minutes_to_measure,
    }
    :move(tag) => {
      (from, to) = (try @register.lot(tag).plot(), try @register.held.get(tag))
      if @covered.has(from.bed) or @covered.has(to.bed) { return none }
      minutes = 2 * from.size * minutes_to_gather_or_spread_a_section
      Chore { job, place: from.stand(), minutes, carry_to: to.stand() }
    }
    :cover(bed) if @register.is_in_use(bed) and not @covered.has(bed) => cover.covering(bed)
    :uncover(bed) if @covered.has(bed) => Chore {
      job,
      place: bed.stand(),
      minutes: minutes_to_uncover,
    }
    else => none
  }
}

pub fn Station.spread(edit self, tag: Tag, plot: Plot) {
  @register.spread(tag, plot, @now)
  @batches[tag.index()].keep_sample(@now)
  @note(:spread(tag, plot))
  @judge_trials()
}

pub fn Station.clear(edit self, tag: Tag) {
  @register.clear(tag, @now)
  @batches[tag.index()].keep_sample(@now)
  @note(:stored(tag))
  @drop_impossible_jobs()
}

pub data CannotBeDone {}

pub fn Station.order_move(edit self, tag: Tag, to: Plot) {
  if @is_over() { fail CannotBeDone {} }
  @register.order_move(tag, to)
}

pub fn Station.cancel_move(edit self, tag: Tag) {
  @register.cancel_move(tag)
  @drop_impossible_jobs()
}

pub fn Station.send(edit self, hand: Hand, job: Job) {
  chore = @chore_for(job) else fail CannotBeDone {}
  if job is :cover(bed) and not @to_cover.has(bed) { @to_cover.push(bed) }
  if job is :uncover(bed) { @to_cover.retain(other => other != bed) }
  @crew.send(hand, chore)
}

// Everyone drops their other work, and covers the beds.
pub fn Station.cover_all(edit self) {
  @to_cover = Bed.all
  @crew.call_off(job => job is not :cover(_))
  cover.dispatch(edit @crew, @risks(@to_cover))
}

pub fn Station.uncover_all(edit self) {
  @to_cover = []
  @crew.call_off(job => job is :cover(_))
}

// How the beds will be covered. Before that has been ordered, it's how they would be.
pub fn Station.cover_plan(self) -> List<cover.Step> {
  var hands = @crew
  if not @is_covering_all() { hands.call_off(job => job is not :cover(_)) }
  cover.plan(hands, @risks(Bed.all), @now)
}

pub fn Station.is_covering_all(self) -> Bool { @to_cover.size == Bed.all.size }

pub fn Station.pass_minute(edit self) {
  claim if (old self).is_over() { identical(self, old self) } else { @now == old @now + 1 }
  claim if not (old self).is_over() {
    every i, was in old @register.lots { records_rain(old self, was, @register.lots[i]) }
  }

  claim if not (old self).is_over() {
    every i, was in old @register.lots { records_neglect(old self, was, @register.lots[i]) }
  }

  claim if not (old self).is_over() {
    every was in old @register.lots {
      shows_measuring(was, self, (old @crew).is_finishing(:measure(was.tag)))
    }
  }

  claim if not (old self).is_over() {
    every was in old @register.lots {
      shows_moving(was, old @register, self, (old @crew).is_finishing(:move(was.tag)))
    }
  }

  claim if not (old self).is_over() {
    every i, was in old @register.lots { counts_turning(old self, was, @batches[i]) }
  }

  // A bed counts as covered only once someone has finished covering it.
  claim every bed in @covered {
    (old @covered).has(bed) or (old @crew).is_finishing(:cover(bed))
  }

  if @is_over() { return }

  @share_out_work()
  @record_mishaps()
  @log_mishaps()
  @dry()
  @count_exposure()
  @now += 1

  // Nobody who was handed a job just now can finish it in this minute.
  prove every tag: Tag {
    @crew.is_finishing(:move(tag)) == (old @crew).is_finishing(:move(tag))
      and @crew.is_finishing(:turn(tag)) == (old @crew).is_finishing(:turn(tag))
  }

  prove every tag: Tag { @finishes_turning(tag) == (old self).finishes_turning(tag) }

  @do_jobs()
  @drop_impossible_jobs()
  @receive_harvests()
  @watch_the_sky()
  @judge_trials()
}

// Rain never falls on a lot without going on its record, and no other minute is recorded as wet.
spec fn records_rain(station: Station, was: Lot, now: Lot) -> Bool {
  is_wetted =
    station.sky() == :raining and was.plot() is some(plot) and not station.covered.has(plot.bed)
  now.wet_minutes == if is_wetted { was.wet_minutes + [station.now] } else { was.wet_minutes }
}

// Every minute from 07:00 to 17:00 counts against a drying lot. Only a worker who finishes turning
// or moving that lot restarts its clock, and that doesn't excuse a turning that's missed in the
// same minute.
spec fn records_neglect(station: Station, was: Lot, now: Lot) -> Bool {
  is_drying = was.stage is :drying(_)
  is_counted = is_drying and 7 * 60 <= station.now % (24 * 60) < 17 * 60
  is_missed = is_counted and misses_next_minute(was)
  is_turned = is_drying and station.finishes_turning(was.tag)
  waited = was.minutes_unturned + if is_counted { 1 } else { 0 }
  missed = if is_missed { was.missed_turns + [station.now] } else { was.missed_turns }
  now.missed_turns == missed and now.minutes_unturned == if is_turned { 0 } else { waited }
}

// Until a lot is measured dry, each of its turnings counts for all the working time by which it's
// early, wherever its partner is. That takes in one that's finished in the minute of that reading.
spec fn counts_turning(station: Station, was: Lot, now: Batch) -> Bool {
  added = now.tally.turned_early - station.batches[was.tag.index()].tally.turned_early
  if was.stage is not :drying(_) or was.measured_dry_at() is not none { return true }
  if not station.finishes_turning(was.tag) { return added == 0 }
  waited = was.minutes_unturned + if 7 * 60 <= station.now % (24 * 60) < 17 * 60 { 1 } else { 0 }
  added >= max(0, was.tag.protocol().turn_every - waited)
}

// A finished move counts as a turning.
spec fn Station.finishes_turning(self, tag: Tag) -> Bool {
  opaque

  @crew.is_finishing(:turn(tag)) or (@register.held.has(tag) and @crew.is_finishing(:move(tag)))
}

// A lot gains one reading when a worker finishes measuring it, and otherwise none. That reading is
// dated now, and is within 0.2 points of the lot's own coffee, whatever the estimate may say.
spec fn shows_measuring(was: Lot, station: Station, is_measured: Bool) -> Bool {
  readings = station.register.lots[was.tag.index()].readings
  if not is_measured or was.stage is not :drying(_) { return readings == was.readings }
  reading = readings.last() else return false
  readings == was.readings + [reading]
    and reading.minute == station.now
    and -2 <= reading.tenths - station.batches[was.tag.index()].beans.tenths() <= 2
}

// A lot goes to the place that was held for it when a worker finishes moving it, and its record
// gains that move, dated now. Otherwise it stays where it was, and so does what's held for it.
spec fn shows_moving(was: Lot, earlier: Register, station: Station, is_moved: Bool) -> Bool {
  now = station.register.lots[was.tag.index()]
  held = station.register.held.get(was.tag)
  if is_moved and was.plot() is some(from) and earlier.held.get(was.tag) is some(to) {
    now.plot() == to
      and now.moves == was.moves + [Move { from, to, minute: station.now }]
      and held is none
  } else {
    now.plot() == was.plot() and now.moves == was.moves and held == earlier.held.get(was.tag)
  }
}

fn Station.note(edit self, event: Event) { @log.push(Entry { minute: @now, event }) }

// Covering comes first, then uncovering, then moves, and then the day's routine.
fn Station.share_out_work(edit self) {
  claim only_idle_hands_changed(old @crew, @crew)
  claim identical(self, Station { ..old self, crew: @crew })

  if not @crew.has_idle_hands() { return }
  cover.dispatch(edit @crew, @risks(@to_cover))

  var jobs = @covered.filter(bed => not @to_cover.has(bed)).map(bed => Job.uncover(bed))
  if clock.is_working_time(@now) {
    jobs += @register.held.map((tag, _) => Job.move(tag))
    jobs += routine.jobs_due(@register.lots, @batches, @now)
  }

  @crew.share_out(jobs.filter_map(job => @chore_for(job)))
}

fn Station.record_mishaps(edit self) {
  claim identical(self, Station { ..old self, register: @register })
  claim identical(@register.held, old @register.held)
  claim every i, was in old @register.lots {
    @register.lots[i].stage == was.stage and @register.lots[i].moves == was.moves
  }

  claim every i, was in old @register.lots { records_rain(old self, was, @register.lots[i]) }
  claim every i, was in old @register.lots {
    is_counted = was.stage is :drying(_) and 7 * 60 <= @now % (24 * 60) < 17 * 60
    is_missed = is_counted and misses_next_minute(was)
    missed = if is_missed { was.missed_turns + [@now] } else { was.missed_turns }
    @register.lots[i].missed_turns == missed
      and @register.lots[i].minutes_unturned
        == was.minutes_unturned + if is_counted { 1 } else { 0 }
  }

  if @sky() == :raining { @register.note_rain(@now, @covered) }
  if clock.is_working_time(@now) { @register.note_working_minute(@now) }
}

fn Station.log_mishaps(edit self) {
  claim identical(self, Station { ..old self, log: @log })

  for record in @register.lots {
    if record.wet_minutes.last() == @now and not record.wet_minutes.has(@now - 1) {
      @log.push(Entry { minute: @now, event: :wetted(record.tag) })
    }

    if record.missed_turns.last() == @now {
      @log.push(Entry { minute: @now, event: :missed_turning(record.tag) })
    }
  }
}

fn Station.dry(edit self) {
  claim identical(self, Station { ..old self, batches: @batches })
  claim every i, was in old @batches { identical(@batches[i].tally, was.tally) }

  (is_raining, through_cloud) = (@sky() == :raining, 1.0 - 0.85 * @cloud())
  for i, record in @register.lots {
    plot = record.plot() else continue
    is_covered = @covered.has(plot.bed)
    edit batch = @batches[i]
    if @now % clock.hour == 0 { batch.keep_sample(@now) }
    batch.pass_minute(Conditions {
      process: record.tag.protocol().process,
      depth_mm: trials.depth_mm(plot.size),
      light: if is_covered { 0.0 } else { through_cloud * sun.light_on(plot, @now) },
      minutes_unturned: record.minutes_unturned,
      is_covered,
      is_raining,
    })
  }
}

fn Station.count_exposure(edit self) {
  claim identical(self, Station { ..old self, batches: @batches })
  claim every i, was in old @batches { @batches[i].tally.turned_early == was.tally.turned_early }
  claim every i, record in @register.lots {
    (was, now) = ((old @batches)[i].tally, @batches[i].tally)
    (not record.is_measured_dry() or identical(now, was))
      and (not @register.lot(record.tag.partner()).is_measured_dry()
        or identical(now.under_trees, was.under_trees))
  }

  for i, record in @register.lots {
    plot = record.plot() else continue
    exposure: Exposure = match (clock.is_working_time(@now), @covered.has(plot.bed)) {
      (true, false) => :open_by_day(sun.tree_shade(plot, @now))
      (true, true) => :covered_by_day
      (false, false) => :open_at_night
      (false, true) => continue
    }

    if @register.has_partner_out(record.tag) { @batches[i].count_for_harm(exposure) }
    if @counts_for_trial(record, plot.bed, exposure) { @batches[i].count_for_trial(exposure) }
  }
}

// With its partner measured dry, a lot has nothing to be matched against but the routine. So all
// that counts then is where the technician's orders depart from that.
fn Station.counts_for_trial(self, record: Lot, bed: Bed, exposure: Exposure) -> Bool {
  if record.is_measured_dry() { return false }
  if not @register.lot(record.tag.partner()).is_measured_dry() {
    return @register.has_partner_out(record.tag)
  }

  // Only her orders put a bed on `to_cover` on a clear day, or take one off it at night.
  match exposure {
    :open_by_day(_) => false
    :covered_by_day => @sky() == :clear and @to_cover.has(bed)
    :open_at_night => not @to_cover.has(bed)
  }
}

fn Station.do_jobs(edit self) {
  proved require every lot in @register.lots {
    every reading in lot.readings { reading.minute < @now }
  }

  claim @now == old @now
  claim every bed in @covered {
    (old @covered).has(bed) or (old @crew).is_finishing(:cover(bed))
  }

  claim every i, was in old @register.lots {
    shows_turning(was, @register.lots[i], (old self).finishes_turning(was.tag))
  }

  claim every was in old @register.lots {
    shows_moving(was, old @register, self, (old @crew).is_finishing(:move(was.tag)))
  }

  claim every was in old @register.lots {
    shows_measuring(was, self, (old @crew).is_finishing(:measure(was.tag)))
  }

  claim every i, was in old @register.lots {
    shows_early(
      was,
      (old @batches)[i].tally,
      @batches[i].tally,
      @now,
      (old self).finishes_turning(was.tag),
    )
  }

  jobs = @crew.pass_minute()
  for done, finished in jobs {
    invariant every i, was in old @register.lots {
      is_moved =
        (old @register).held.has(was.tag) and jobs[..done].any(it => it.job == Job.move(was.tag))
      is_turned = jobs[..done].any(it => it.job == Job.turn(was.tag))
      shows_early(was, (old @batches)[i].tally, @batches[i].tally, @now, is_moved or is_turned)
    }

    invariant every i, was in old @register.lots {
      is_moved =
        (old @register).held.has(was.tag) and jobs[..done].any(it => it.job == Job.move(was.tag))
      is_turned = jobs[..done].any(it => it.job == Job.turn(was.tag))
      shows_turning(was, @register.lots[i], is_moved or is_turned)
    }

    invariant every was in old @register.lots {
      shows_moving(was, old @register, self, jobs[..done].any(it => it.job == Job.move(was.tag)))
    }

    invariant every was in old @register.lots {
      shows_measuring(was, self, jobs[..done].any(it => it.job == Job.measure(was.tag)))
    }

    @finish(finished)
  }
}

// Apart from its readings and its moves, all that a job can change on a record is the turning
// clock.
spec fn shows_turning(was: Lot, now: Lot, is_turned: Bool) -> Bool {
  minutes_unturned = if is_turned and was.stage is :drying(_) { 0 } else { was.minutes_unturned }
  now == Lot { ..was, moves: now.moves, readings: now.readings, minutes_unturned }
}

// All that a job can add to a lot's tally is an early turning.
spec fn shows_early(was: Lot, before: Tally, after: Tally, now: Int, is_turned: Bool) -> Bool {
  if not is_turned or was.was_measured_dry_before(now) { return identical(after, before) }
  identical(after, Tally { ..before, turned_early: after.turned_early })
    and after.turned_early - before.turned_early >= max(0, was.minutes_to_turning())
}

fn Station.finish(edit self, finished: Finished) {
  claim @now == old @now
  claim every i, was in old @register.lots {
    @register.lots[i].was_measured_dry_before(@now) == was.was_measured_dry_before(@now)
  }

  claim every i, was in old @register.lots {
    is_moved = (old @register).held.has(was.tag) and finished.job == Job.move(was.tag)
    shows_early(
      was,
      (old @batches)[i].tally,
      @batches[i].tally,
      @now,
      is_moved or finished.job == Job.turn(was.tag),
    )
  }

  claim every bed in @covered { (old @covered).has(bed) or finished.job == Job.cover(bed) }
  claim every i, was in old @register.lots {
    is_moved = (old @register).held.has(was.tag) and finished.job == Job.move(was.tag)
    shows_turning(was, @register.lots[i], is_moved or finished.job == Job.turn(was.tag))
  }

  claim every was in old @register.lots {
    shows_moving(was, old @register, self, finished.job == Job.move(was.tag))
  }

  claim every was in old @register.lots {
    has_reading_now = was.readings.last() is some(last) and last.minute == @now
    shows_measuring(was, self, finished.job == Job.measure(was.tag) and not has_reading_now)
  }

  match finished.job {
    :turn(tag) => @turn(tag)
    :measure(tag) => @measure(tag, finished.hand)
    :move(tag) => @move(tag)
    :cover(bed) => @covered.push(bed)
    :uncover(bed) => @covered.retain(other => other != bed)
  }
}

fn Station.turn(edit self, tag: Tag) {
  // A turning counts even if the dry reading is noted just ahead of it, in the same minute.
  record = @register.lot(tag)
  if not record.was_measured_dry_before(@now) {
    @batches[tag.index()].count_turning(record.minutes_to_turning())
  }

  @register.note_turning(tag)
}

fn Station.move(edit self, tag: Tag) {
  move = @register.finish_move(tag, @now) else return
  @turn(tag)
  @note(:moved(tag, move))
}

fn Station.measure(edit self, tag: Tag, hand: Hand) {
  was_ready = @register.lot(tag).can_be_cleared(@now)
  reading = @batches[tag.index()].measure(@now, @meter_errors.below(5) - 2)
  @register.note_reading(reading)
  @note(:measured(hand, reading))
  if @register.lot(tag).can_be_cleared(@now) and not was_ready { @note(:ready(tag)) }
}

fn Station.drop_impossible_jobs(edit self) {
  jobs = @crew.workers.filter_map(worker => worker.job())
  impossible = jobs.filter(job => @chore_for(job) is none)
  @crew.call_off(job => impossible.has(job))
}

fn Station.receive_harvests(edit self) {
  claim identical(@register.held, old @register.held)
  claim every i, was in old @register.lots {
    @register.lots[i].plot() == was.plot() and has_same_entries(was, @register.lots[i])
  }

  trial = Trial.all.first_where(it => it.arrives == @now) else return
  @register.receive(Tag { trial, arm: :control })
  @register.receive(Tag { trial, arm: :treatment })
  @note(:harvest(trial))
}

// The crew needs no telling at dawn or at dusk, or once the rain is actually falling.
fn Station.watch_the_sky(edit self) {
  claim identical(self, Station { ..old self, crew: @crew, to_cover: @to_cover, log: @log })

  if clock.time_of_day(@now) == clock.work_starts { @uncover_all() }
  if clock.time_of_day(@now) == clock.work_ends { @to_cover = Bed.all }
  if @sky() == @weather.sky(@now - 1) { return }

  match @sky() {
    :building(forecast) => @note(:clouds(forecast))
    :raining => {
      @note(:rain)
      if not @is_covering_all() { @cover_all() }
    }
    :clear => {
      @note(:sky_cleared)
      @uncover_all()
    }
  }
}
