// A steward keeps her own plan of the yard through seasons of erratic orders. She goes by the
// orders and by where the workers stand, and in every minute holds the register against her plan.
import random
import ../helpers/erratic { moving_order }
import ./clock
import ./crew { Job, Worker }
import ./lot { Move }
import ./season { Order, Season }
import ./trials { Tag, lot_count }
import ./yard { Plot }

// What she has seen one worker do, without a break, toward moving a lot.
data Haul { tag: Tag, gathered: Int = 0, spread: Int = 0 }

data Steward {
  places: Map<Tag, Plot>,
  moves: List<List<Move>>,
  held: Map<Tag, Plot> = Map(),
  hauls: List<Haul?> = [none, none, none],
  interruptions: Int = 0,
}

fn sections(plot: Plot) -> List<Text> {
  List.filled_by(plot.size, i => "{plot.bed.label}{plot.first + i}")
}

fn Steward.is_open_to(self, tag: Tag, plot: Plot) -> Bool {
  taken = @places.map((it, place) => (it, place)) + @held.map((it, place) => (it, place))
  taken.all(((it, place)) => it == tag or not sections(place).any(one => sections(plot).has(one)))
}

fn Steward.give(edit self, edit season: Season, order: Order) {
  is_waiting = order is :spread(tag, _) and season.station.register.lot(tag).stage is :in_sacks
  is_done = season.give(order)
  match order {
    :spread(tag, plot) => {
      expect is_done == (is_waiting and @is_open_to(tag, plot))
      if is_done { @places[tag] = plot }
    }
    :move(tag, to) => {
      is_alike = @places.get(tag) is some(from)
        and (from.size, from.bed.has_net) == (to.size, to.bed.has_net)
        and from != to
      expect is_done == (is_alike and not @held.has(tag) and @is_open_to(tag, to))
      if is_done { @held[tag] = to }
    }
    :cancel_move(tag) => expect is_done == (@held.swap_remove(tag) is not none)
    :clear(tag) if is_done => _ = (@places.swap_remove(tag), @held.swap_remove(tag))
    :send(hand, job) if is_done => expect season.station.crew.worker(hand).job() == job
    else => {}
  }

  @look(season)
}

fn Steward.watch_a_minute(edit self, edit season: Season) {
  was_working_time = clock.is_working_time(season.station.now)
  _ = season.advance(1)
  for i, worker in season.station.crew.workers {
    if @hauls[i] is none and worker.job() is some(:move(tag)) {
      expect was_working_time
      @hauls[i] = Haul { tag }
    }

    if worker.position == worker.came_from { @count_work(i, worker, season.station.now) }
  }

  @look(season)
}

fn Steward.count_work(edit self, index: Int, worker: Worker, now: Int) {
  var haul = @hauls[index] else return
  (some(from), some(to)) = (@places.get(haul.tag), @held.get(haul.tag)) else panic("it's on order")
  if haul.gathered < 5 * from.size {
    expect worker.position == from.stand()
    haul.gathered += 1
  } else {
    expect worker.position == to.stand()
    haul.spread += 1
  }

  @hauls[index] = haul
  if haul.spread < 5 * to.size { return }
  @moves[haul.tag.index()].push(Move { from, to, minute: now })
  @places[haul.tag] = to
  _ = @held.swap_remove(haul.tag)
  @hauls[index] = none
}

fn Steward.look(edit self, season: Season) {
  station = season.station
  expect station.register.held == @held
  for i, record in station.register.lots {
    expect record.plot() == @places.get(record.tag) and record.moves == @moves[i]
  }

  jobs = station.crew.workers.filter_map(worker => worker.job())
  for i, worker in station.crew.workers {
    if @hauls[i] is some(haul) and worker.job() != Job.move(haul.tag) {
      @hauls[i] = none
      @interruptions += 1
    }

    some(:move(tag)) = worker.job() else continue
    if @hauls[i] is none { @hauls[i] = Haul { tag } }
    expect jobs.count(job => job.target() == tag.label()) == 1
    expect station.covered.all(bed => bed != @places.get(tag)?.bed and bed != @held.get(tag)?.bed)
  }
}

test "in every minute of a season, the lots and the held sections are where the steward has them" {
  set_time_limit(240s)
  seed = each(1..=8)
  var season = Season(seed), rng = random.new(seed)
  var steward = Steward {
    places: Map.of(
      season.station.register.lots[..8],
      it => (it.tag, it.plot() else panic("the season opens with eight lots out")),
    ),
    moves: List.filled(lot_count, List<Move>()),
  }

  while not season.station.is_over() {
    if rng.chance(0.2) { steward.give(edit season, moving_order(edit rng, season)) }
    steward.watch_a_minute(edit season)
  }

  // The season has to have put the rules to the test.
  expect steward.moves.sum(moves => moves.size) >= 20 and steward.interruptions >= 10
  restored = Season.restore(season.saved()) else panic("it has to play back")
  expect restored.station.register.held == steward.held
    and restored.station.log == season.station.log
}
