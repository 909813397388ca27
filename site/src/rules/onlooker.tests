// An onlooker watches the sky and the workers, and keeps records of her own. She takes nothing from
// the register but where the lots are, so she'd notice a clock or a sheet that no work accounts
// for.
import random
import ../helpers/erratic { Pause, moving_order }
import ./clock
import ./crew { Job }
import ./season { Order, Season }
import ./station { Station }
import ./yard { Bed, Point }

data Notes { deadline: Int, wet: List<Int> = [], missed: List<Int> = [], measured: List<Int> = [] }

// `minutes_still` is how long each worker has been standing in one place.
data Onlooker { notes: List<Notes>, sheets: Set<Bed>, minutes_still: List<Int> }

fn onlooker_at(station: Station) -> Onlooker {
  Onlooker {
    notes: station.register.lots.map(record => Notes {
      deadline: record.tag.protocol().turn_every + 60 - record.minutes_unturned,
      measured: record.readings.map(reading => reading.minute),
    }),
    sheets: Set.of(station.covered),
    minutes_still: station.crew.workers.map(worker => worker.duty?.minutes_worked else 0),
  }
}

// Where a job has to be finished, and how many minutes of it are done there.
fn effort(station: Station, job: Job) -> (Point, Int) {
  match job {
    :move(tag) => {
      plot = station.register.held.get(tag) else panic("the move isn't on order")
      (plot.stand(), 5 * plot.size)
    }
    :cover(bed) => (bed.stand(), 6)
    :uncover(bed) => (bed.stand(), 4)
    :turn(tag) | :measure(tag) => {
      plot = station.register.lot(tag).plot() else panic("the job's lot isn't on a bed")
      (plot.stand(), if job is :turn(_) { 5 * plot.size } else { 12 })
    }
  }
}

fn Onlooker.watch_a_minute(edit self, edit season: Season) {
  if season.station.is_over() { return }
  (now, workers) = (season.station.now, copy season.station.crew.workers)
  efforts = workers.map(worker => worker.job().map(job => effort(season.station, job)))
  for i, record in season.station.register.lots {
    plot = record.plot() else continue
    edit notes = @notes[i]
    if season.station.sky() == :raining and not @sheets.has(plot.bed) { notes.wet.push(now) }
    if 7 <= now / 60 % 24 < 17 { notes.deadline -= 1 }
    if notes.deadline > 0 { continue }
    notes.missed.push(now)
    notes.deadline = record.tag.protocol().turn_every
  }

  _ = season.advance(1)
  for i, worker in workers {
    is_still = season.station.crew.workers[i].position == worker.position
    @minutes_still[i] = if is_still { @minutes_still[i] + 1 } else { 0 }
    duty = worker.duty else continue
    (place, minutes) = efforts[i] else continue
    whole = if duty.chore.job is :move(_) { 2 * minutes } else { minutes }
    if worker.position != place or duty.minutes_worked + 1 != whole { continue }

    expect @minutes_still[i] >= minutes
    match duty.chore.job {
      :turn(tag) | :move(tag) => @notes[tag.index()].deadline = tag.protocol().turn_every + 60
      :measure(tag) => @notes[tag.index()].measured.push(now + 1)
      :cover(bed) => _ = @sheets.add(bed)
      :uncover(bed) => _ = @sheets.swap_remove(bed)
    }
  }
}

fn Onlooker.expect_agreement(self, station: Station) {
  for i, record in station.register.lots {
    expect record.wet_minutes == @notes[i].wet
    expect record.missed_turns == @notes[i].missed
    expect record.readings.map(reading => reading.minute) == @notes[i].measured
    expect record.minutes_unturned >= record.tag.protocol().turn_every + 60
      or record.minutes_to_turning() + 60 == @notes[i].deadline
  }
}

test "the records hold just the rain and the missed turnings that an onlooker would note" {
  var season = Season(each(1, 2, 3))
  var onlooker = onlooker_at(season.station)
  while not season.station.is_over() {
    now = season.station.now

    // Each morning, one bed is kept under its sheet, so that its lots can't be turned. Measuring
    // one of them meanwhile mustn't hide that.
    bed = Bed.all[clock.day_of(now) % 8]
    if clock.time_of_day(now) == 9 * clock.hour { _ = season.give(:send(:almaz, :cover(bed))) }
    if clock.time_of_day(now) == 10 * clock.hour
        and season.station.register.tags_on(bed).first() is some(tag) {
      expect season.give(:send(:tolosa, :measure(tag)))
    }

    onlooker.watch_a_minute(edit season)
  }

  onlooker.expect_agreement(season.station)
  expect onlooker.notes[..8].all(notes => notes.wet.size > 0 and notes.missed.size > 0)
}

test "the records agree with the onlooker's through a season of moves" {
  set_time_limit(120s)
  seed = each(1, 2)
  var season = Season(seed), rng = random.new(seed)
  var onlooker = onlooker_at(season.station)
  while not season.station.is_over() {
    if rng.chance(0.1) { _ = season.give(moving_order(edit rng, season)) }
    onlooker.watch_a_minute(edit season)
  }

  onlooker.expect_agreement(season.station)
  expect season.station.register.lots.sum(record => record.moves.size) >= 20
}

test "whatever is ordered, the records agree with the onlooker's" (
  seed: u8,
  steps: List<(Order, Pause)>,
) {
  var season = Season(seed)
  var onlooker = onlooker_at(season.station)
  for (order, pause) in steps {
    _ = season.give(order)
    for _ in 0..pause { onlooker.watch_a_minute(edit season) }
    onlooker.expect_agreement(season.station)
  }
}
