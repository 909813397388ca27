// What the page shows of lots that have been moved.
import test_tabs { css, wait }
import ../helpers/page { column, open_season, records_shown, row, time }
import ../helpers/seasons {
  heed_clouds_until, lot, place, ready_lots, with_bed_b_free, with_l11_ordered, with_l11_shaded,
}
import ../rules/clock { at }
import ../rules/season { Season }

with test_tabs

test "the map, the table, the panel and the records follow a move, which doesn't stop the clock" {
  tab = open_season(with_l11_ordered(at(4, 16, minutes: 29)))
  tab.set_frame_rate(10)
  tab.click("Lots")
  tab.click("L11 on F2–3")
  expect column(tab, 3)[10] == "F2–3" and tab.is_visible("Cover bed F")

  tab.click("Slow")
  wait(200ms)
  tab.click("Pause")
  expect time(tab) == "16:30" and tab.is_visible("L11 on B3–4")
  expect tab.attribute(css(".layer[data-lot=L11]"), "transform") == "translate(553 69)"
  expect column(tab, 3)[10] == "B3–4" and tab.is_visible("Cover bed B")
  expect tab.texts(css("#turning-due")) == ["Its next turning is in 2 h of work."]
  expect tab.texts(css(".history li"))
    == ["Moved from F2–3 to B3–4 Day 4, 16:30", "Spread 3 cm deep on F2–3 Day 4, 10:00"]
  expect records_shown(tab).filter(line => line.starts_with("L11")) == [
    "L11,Shade on honey,Open sun,4,10:00,Spread 3 cm deep on F2–3",
    "L11,Shade on honey,Open sun,4,16:30,Moved from F2–3 to B3–4",
  ]

  tab.click("Logbook")
  expect tab.texts(css("#logbook td"))[..2] == ["Day 4, 16:30", "L11 was moved from F2–3 to B3–4."]
}

test "the covering order has a moved lot on its new bed" {
  var season = with_l11_ordered(at(5, 9))
  while season.station.sky() == :clear { _ = season.advance(clock.day) }
  beds = open_season(season).texts(css("#cover .bed"))
  expect beds.has("Bed B L11") and beds.has("Bed F L04")
}

test "a reload while the clock is running loses no minute of a move" {
  tab = open_season(with_l11_ordered(at(4, 16, minutes: 10)))
  tab.set_frame_rate(10)
  tab.click("Steady")
  while time(tab) != "16:17" { wait(100ms) }
  tab.reload()
  expect time(tab) == "16:17"
  expect tab.texts(css("li[data-hand=tolosa] .activity")) == ["Carrying L11, 24 m"]
}

test "a lot's record opens when it's ready, even if a move ends in the same minute" {
  var season = with_l11_shaded(3, at(4, 15, minutes: 34))
  expect season.give(:move(lot(6), place("H1–2"))) and season.give(:send(:chaltu, :move(lot(6))))
  tab = open_season(season)
  tab.click("Skip ahead")
  expect time(tab) == "15:59" and tab.texts(css("#lot h2")) == ["L03 · 2 cm deep"]
  tab.click("Logbook")
  expect tab.texts(css("#logbook td"))[..2] == ["Day 4, 15:59", "L06 was moved from G3–4 to H1–2."]
}

test "a lot that's moved, ordered back and cleared was last where it was moved to" {
  var season = with_l11_shaded(3, at(4, 13, minutes: 32))
  expect season.station.covered.has(:b) and season.give(:move(lot(3), place("B2–4")))
  heed_clouds_until(edit season, at(4, 16, minutes: 2))
  expect season.give(:move(lot(3), place("B1–3")))
  tab = open_season(season)
  tab.click("L03 on B2–4")
  tab.click("Clear for storage")
  expect tab.texts(css(".history li"))[..4] == [
    "Cleared for storage Day 4, 16:02",
    "Measured 11.3% Day 4, 16:02",
    "Moved from B1–3 to B2–4 Day 4, 14:49",
    "Measured 11.6% Day 4, 13:32",
  ]
  expect tab.texts(css(".arms li")).has("L03 2 cm deep dry in 3.1 days")
  expect records_shown(tab).count(line => line.contains("Moved")) == 1
  expect column(tab, 3)[2] == "was B2–4"
  expect season.give(:clear(lot(3))) and season.station.register.is_free(place("B1–4"))
}

test "moves that come early add up to extra turnings, and the old place's shade still counts" {
  var season = with_bed_b_free()
  heed_clouds_until(edit season, at(5, 9))
  for i, end in [30, 52, 74, 96, 118, 140] {
    expect season.give(:move(lot(11), place(if i % 2 == 0 { "B3–4" } else { "B1–2" })))
    heed_clouds_until(edit season, at(5, 9) + end - 1)
    expect season.station.comparison(:honey_shade)?.summary() == "Handled evenly"
    _ = season.advance(1)
    expect season.station.register.lot(lot(11)).moves.last()?.minute == at(5, 9) + end
  }

  tab = open_season(season)
  expect time(tab) == "11:20"
  expect tab.texts(css("#standings li"))[5] == "Shade on honey Weakened by extra turning Doubtful"
  tab.click("Open Shade on honey")
  expect row(tab, "Extra turnings") == ["4", "0"]
    and row(tab, "Tree shade") == ["1 h 58 min", "None"]
}

// She also clears every lot in the minute that it's ready.
fn clear_promptly_until(edit season: Season, minute: Int) {
  while season.station.now < minute and not season.station.is_over() {
    heed_clouds_until(edit season, season.station.now + 1)
    for tag in ready_lots(season) { expect season.give(:clear(tag)) }
  }
}

test "moving L11 out from under its tree lets its trial end sound" {
  set_time_limit(120s)
  var season = with_l11_shaded(1, at(4, 10))
  clear_promptly_until(edit season, at(4, 13, minutes: 29))
  expect season.give(:move(lot(11), place("B3–4")))
  clear_promptly_until(edit season, at(7, 9))
  expect season.give(:spread(lot(13), place("E1–3")))
    and season.give(:spread(lot(14), place("B1–2")))
  clear_promptly_until(edit season, at(15, 0))

  tab = open_season(season)
  expect tab.texts(css("#standings li"))[5] == "Shade on honey Handled evenly Sound"
  tab.click("Open Shade on honey")
  expect tab.count(css("#final")) == 1 and row(tab, "Tree shade") == ["None", "None"]
  tab.click("Lots")
  expect column(tab, 3)[10] == "was B3–4"
}
