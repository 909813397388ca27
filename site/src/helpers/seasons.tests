// Seasons that have been played to some point, for the tests of both the rules and the page.
import json
import ../rules/clock { at }
import ../rules/placing
import ../rules/season { Order, Saved, Season }
import ../rules/trials { Tag }
import ../rules/yard { Plot }

// The lot with this number, which counts from 1 as its label does.
pub fn lot(number: Int) -> Tag { Tag.from_index(number - 1) }

// The season once she has given this order.
pub fn after(take season: Season, order: Order) -> Season {
  expect season.give(order)
  season
}

pub fn play_until(edit season: Season, is_reached: fn(Season) -> Bool) {
  while not is_reached(season) {
    expect not season.station.is_over()
    _ = season.advance(1)
  }
}

pub fn play_to(edit season: Season, minute: Int) {
  play_until(edit season, it => it.station.now == minute)
}

// A season in which nobody has given any orders.
pub fn left_alone_until(is_reached: fn(Season) -> Bool) -> Season {
  var season = Season(1)
  play_until(edit season, is_reached)
  season
}

pub fn left_alone_to(day: Int, hours: Int, minutes: Int = 0) -> Season {
  left_alone_until(season => season.station.now == at(day, hours, minutes: minutes))
}

// Plays on to this minute. She has all the beds covered as clouds begin to build, except on one
// day.
pub fn heed_clouds_until(edit season: Season, minute: Int, except_day: Int? = none) {
  while season.station.now < minute {
    expect not season.station.is_over()
    has_new_clouds = season.station.log.last() is some(entry)
      and entry.minute == season.station.now
      and entry.event is :clouds(_)
    if has_new_clouds and clock.day_of(season.station.now) != except_day {
      expect season.give(:cover_all)
    }

    _ = season.advance(minute - season.station.now)
  }
}

// A new season that's played in that way. She also gives those of `orders` whose minute comes.
pub fn heeding_clouds(
  seed: Int,
  until: Int,
  except_day: Int? = none,
  orders: [(Int, Order)] = [],
) -> Season {
  var season = Season(seed)
  for (minute, order) in orders {
    if minute > until { break }
    heed_clouds_until(edit season, minute, except_day: except_day)
    expect season.give(order)
  }

  heed_clouds_until(edit season, until, except_day: except_day)
  season
}

pub fn ready_lots(season: Season) -> List<Tag> {
  station = season.station
  station.register.lots.filter(record => record.can_be_cleared(station.now)).map(it => it.tag)
}

// The place with this label, such as "B3–4".
pub fn place(label: Str) -> Plot {
  plots = [1, 2, 3, 4].flat_map(size => yard.plots_of_size(size))
  plots.first_where(plot => plot.label() == label) else panic("there's no such place")
}

// She heeds the clouds and spreads the next four lots, with L11 on F2–3, under a tree. On seed 3,
// L03 is first ready on Day 4 at 15:59.
pub fn with_l11_shaded(seed: Int, minute: Int) -> Season {
  var season = heeding_clouds(seed, at(3, 15, minutes: 45))
  expect season.give(:spread(lot(9), place("A3–4")))
    and season.give(:spread(lot(10), place("C3–4")))
  heed_clouds_until(edit season, at(4, 10))
  expect season.give(:spread(lot(11), place("F2–3")))
    and season.give(:spread(lot(12), place("G1–2")))
  heed_clouds_until(edit season, minute)
  season
}

// Seed 3 on Day 4 at 15:59, just after she has cleared L03 from B1–3.
pub fn with_bed_b_free() -> Season {
  var season = with_l11_shaded(3, at(4, 15, minutes: 59))
  expect season.give(:clear(lot(3)))
  season
}

// She then orders L11 to B3–4. Tolosa takes that up at once, and would finish at 16:30.
pub fn with_l11_ordered(minute: Int) -> Season {
  var season = with_bed_b_free()
  expect season.give(:move(lot(11), place("B3–4")))
  heed_clouds_until(edit season, minute)
  season
}

// Plays a season to its end, spreading and storing promptly, and perhaps heeding the clouds.
pub fn played_to_the_end(seed: Int, heeds_clouds: Bool) -> Season {
  var season = Season(seed)
  while not season.station.is_over() {
    if heeds_clouds and season.station.sky() is :building(_) { expect season.give(:cover_all) }
    for record in copy season.station.register.lots {
      if record.can_be_cleared(season.station.now) { expect season.give(:clear(record.tag)) }
      if record.stage is not :in_sacks { continue }
      size = record.tag.protocol().sections
      plot = placing.suggest(season.station.register, record.tag, size) else continue
      expect season.give(:spread(record.tag, plot))
    }

    _ = season.advance(clock.day)
  }

  season
}

// A whole season as the first release saved it. It has every kind of order that there was then.
pub const first_save: Str = embed "../fixed/first_save.json"

// That season, as it stood at this minute.
pub fn first_save_at(minute: Int) -> Season {
  saved = json.decode<Saved>(first_save)
  orders = saved.orders.filter(given => given.minute < minute)
  Season.restore(Saved { ..saved, now: minute, orders }) else panic("it has to play back")
}

pub fn are_alike(one: Season, other: Season) -> Bool {
  (a, b) = (one.station, other.station)
  one.saved() == other.saved()
    and (a.register.lots, a.crew.workers, a.log) == (b.register.lots, b.crew.workers, b.log)
    and a.register.held.map((tag, to) => (tag, to)) == b.register.held.map((tag, to) => (tag, to))
    and (a.batches, a.covered, a.to_cover) == (b.batches, b.covered, b.to_cover)
    and a.standings == b.standings
}
