import test_tabs { BrowserTab, css, open_tab, wait }
import ../helpers/page { open_season, run_to, time }
import ../helpers/seasons { lot, play_until }
import ../rules/cover { Trip }
import ../rules/crew { Hand }
import ../rules/season { Order, Season }
import ../rules/weather { Forecast, first_clouds }
import ../rules/yard { Bed }

with test_tabs

fn beds(tab: BrowserTab) -> List<Text> { tab.texts(css("#cover .bed strong")) }

test "the beds are listed by harm and distance, with when each would be covered" {
  tab = open_tab("/")
  expect tab.texts(css(".forecast"))
    == ["There's a 90% chance of rain, starting between 13:39 and 13:54."]

  // E has more to lose than B, but Almaz is standing at B.
  expect tab.texts(css("#cover .bed"))
    == ["Bed D L01, L02", "Bed B L03", "Bed E L05, L08", "Bed C L07", "Bed G L06", "Bed F L04"]
  expect tab.texts(css("#cover .trip"))[..3]
    == ["Harm 50 · Tolosa, 6 m", "Harm 38 · Almaz, 3 m", "Harm 48 · Chaltu, 48 m"]

  // Each takes a minute for every 10 m or part of it, and then six minutes at the bed.
  expect tab.texts(css("#cover .when")) == [
    "13:27 in time", "13:27 in time", "13:31 in time", "13:37 in time", "13:38 in time",
    "13:41 close call",
  ]
  expect tab.texts(css(".map-rank[data-bed=E]")) == ["3"]
}

test "giving the order starts the clock slowly, and covers every bed when it said" {
  tab = open_tab("/")
  tab.click("Cover in this order")
  wait(1900ms)
  expect time(tab) == "13:24"
  run_to(tab, "13:40")
  expect beds(tab) == ["Bed F"] and tab.count(css(".sheet.on")) == 5
  run_to(tab, "13:41")
  expect tab.count(css(".all-covered")) == 1 and tab.count(css(".sheet.on")) == 6
}

test "dithering makes the last beds too late" {
  tab = open_tab("/")
  run_to(tab, "13:40")
  expect tab.count(css(".sheet.on")) == 0
  outlooks = tab.texts(css("#cover .when small"))
  expect outlooks.first() == "close call" and outlooks.last() == "too late"
}

test "a worker who's sent to a bed keeps it when the order is given, and the rest share the others" {
  tab = open_tab("/")
  tab.click("Send someone to bed F")
  expect tab.texts(css("[role=menuitem] small")) == ["53 m away", "58 m away", "48 m away"]
  tab.click("Send Almaz")
  expect beds(tab)[0] == "Bed F" and beds(tab).size == 6
  expect tab.texts(css(".activity"))[0] == "Off to cover bed F, 53 m"

  // The order also starts the clock, so everyone has walked for a minute.
  tab.click("Cover in this order")
  expect tab.texts(css(".activity"))
    == ["Off to cover bed F, 43 m", "Covering bed D", "Off to cover bed E, 38 m"]
}

test "calling it off has the sheets taken off again" {
  tab = open_tab("/")
  tab.click("Cover in this order")
  run_to(tab, "13:28")
  expect tab.count(css(".sheet.on")) == 2
  tab.click("Call off the covering")
  run_to(tab, "13:40")
  expect tab.count(css(".sheet.on")) == 0 and tab.is_visible("Cover in this order")
}

test "a double click on the order doesn't call it off" {
  tab = open_tab("/")
  tab.double_click("Cover in this order")
  expect tab.is_visible("Call off the covering")
}

test "once every bed has been covered by hand, there's no order left to give" {
  var season = Season(1)
  for beds in [[Bed.b, :d, :g], [Bed.c, :e, :f]] {
    for i, bed in beds { expect season.give(:send(Hand.all[i], :cover(bed))) }
    play_until(edit season, it => beds.all(bed => it.station.covered.has(bed)))
  }

  tab = open_season(season)
  expect tab.count(css(".all-covered")) == 1 and not tab.is_visible("Cover in this order")
}

test "a bed is in time only if it's covered by the first minute in which rain may fall" {
  forecast = Forecast { chance: 50, earliest: 100, latest: 115 }
  trip = Trip { bed: :a, harm: 1, hand: :almaz, meters: 0 }
  expect [100, 101, 114, 115].map(
    done_at => outlook_for(Step { trip, done_at }, :building(forecast))
  ) == [Outlook.in_time, :close, :close, :too_late]
}

test "calling it off when every sheet is on still leaves a warning, and a way to change her mind" {
  var season = Season(1)
  expect season.give(:cover_all)
  _ = season.advance(21)
  tab = open_season(season)
  tab.click("Call off the covering")
  tab.click("Skip ahead")
  expect time(tab) == "13:41"

  tab.click("Cancel")
  expect tab.count(css(".all-covered")) == 0
  tab.click("Keep the sheets on")
  expect tab.count(css(".all-covered")) == 1
  tab.click("Skip ahead")
  expect time(tab) == "15:45" and tab.count(css(".drop")) == 0
}

// The rain starts 24 minutes after the first clouds, and the order has every sheet on in 21.
fn after_second_thoughts(order: Order, minutes_before: Int, minutes_after: Int) -> Season {
  var season = Season(1)
  expect season.give(:cover_all)
  _ = season.advance(minutes_before)
  _ = season.give(order)
  _ = season.advance(minutes_after)
  season
}

// Whether any sheet comes off, or any bed is still open, before the shower ends.
fn ends_up_open(take season: Season) -> Bool {
  while season.station.now < first_clouds + 69 {
    sheets = copy season.station.covered
    _ = season.advance(1)
    if not sheets.all(bed => season.station.covered.has(bed)) { return true }
  }

  not season.station.risks(Bed.all).is_empty()
}

test "whatever she has ordered, coffee isn't left open unless she's warned and can prevent it" {
  set_time_limit(120s)
  order = each(
    Order.cover_all,
    Order.uncover_all,
    Order.send(:almaz, :uncover(:b)),
    Order.send(:chaltu, :cover(:c)),
    Order.send(:tolosa, :measure(lot(4))),
  )
  (minutes_before, minutes_after) = each((8, 2), (21, 0), (30, 12))
  season = after_second_thoughts(order, minutes_before, minutes_after)
  tab = open_season(season)
  is_reassured = tab.count(css(".all-covered")) == 1
  can_order = tab.count(css("#cover .primary")) == 1
  tab.click("Skip ahead")
  is_asked = tab.is_visible("Take the chance")

  if ends_up_open(season) { expect is_asked and can_order and not is_reassured }
  if order == :cover_all { expect not is_asked and not can_order }
}
