import json
import test_tabs { BrowserTab, css, open_blank_tab, wait }
import ./rules/clock
import ./rules/season { Season }
import ./rules/trials { Tag }
import ./rules/yard { Plot }

// Opens the page partway through a season.
pub fn open_season(season: Season) -> BrowserTab {
  tab = open_blank_tab()
  tab.store(:local, "season", json.encode(season.saved()))
  tab.visit("/")
  tab
}

pub fn time(tab: BrowserTab) -> Text { tab.texts(css("#time"))[0] }

// Runs the clock slowly, and pauses it at this time of day.
pub fn run_to(tab: BrowserTab, time_of_day: Str) {
  tab.set_frame_rate(10)
  tab.click("Slow")
  while time(tab) != time_of_day {
    expect tab.is_visible("Pause")
    wait(200ms)
  }

  if tab.is_visible("Pause") { tab.click("Pause") }
}

// The lot with this number, which counts from 1 as its label does.
pub fn lot(number: Int) -> Tag { Tag.from_index(number - 1) }

pub fn play_until(edit season: Season, is_reached: fn(Season) -> Bool) {
  while not is_reached(season) {
    expect not season.station.is_over()
    _ = season.advance(1)
  }
}

// A season in which nobody has given any orders.
pub fn left_alone_until(is_reached: fn(Season) -> Bool) -> Season {
  var season = Season(1)
  play_until(edit season, is_reached)
  season
}

pub fn left_alone_to(day: Int, hours: Int, minutes: Int = 0) -> Season {
  left_alone_until(season => season.station.now == clock.at(day, hours, minutes: minutes))
}

// Plays on to this minute. She has all the beds covered as clouds begin to build, except on one
// day.
pub fn heed_clouds_until(edit season: Season, minute: Int, except_day: Int? = none) {
  while season.station.now < minute {
    expect not season.station.is_over()
    has_new_clouds = season.station.log.last() is some(entry)
      and entry.minute == season.station.now
      and entry.event is :clouds(_)
    if has_new_clouds and clock.day_of(season.station.now) != except_day {
      expect season.give(:cover_all)
    }

    _ = season.advance(minute - season.station.now)
  }
}

pub fn heeding_clouds(seed: Int, minute: Int, except_day: Int? = none) -> Season {
  var season = Season(seed)
  heed_clouds_until(edit season, minute, except_day: except_day)
  season
}

pub fn ready_lots(season: Season) -> List<Tag> {
  station = season.station
  station.register.lots.filter(record => record.can_be_cleared(station.now)).map(it => it.tag)
}

// The place with this label, such as "B3–4".
pub fn place(label: Str) -> Plot {
  plots = [1, 2, 3, 4].flat_map(size => yard.plots_of_size(size))
  plots.first_where(plot => plot.label() == label) else panic("there's no such place")
}

// She heeds the clouds and spreads the next four lots, with L11 on F2–3, under a tree. On seed 3,
// L03 is first ready on Day 4 at 15:59.
pub fn with_l11_shaded(seed: Int, minute: Int) -> Season {
  var season = heeding_clouds(seed, clock.at(3, 15, minutes: 45))
  expect season.give(:spread(lot(9), place("A3–4")))
    and season.give(:spread(lot(10), place("C3–4")))
  heed_clouds_until(edit season, clock.at(4, 10))
  expect season.give(:spread(lot(11), place("F2–3")))
    and season.give(:spread(lot(12), place("G1–2")))
  heed_clouds_until(edit season, minute)
  season
}

// Seed 3 on Day 4 at 15:59, just after she has cleared L03 from B1–3.
pub fn with_bed_b_free() -> Season {
  var season = with_l11_shaded(3, clock.at(4, 15, minutes: 59))
  expect season.give(:clear(lot(3)))
  season
}
