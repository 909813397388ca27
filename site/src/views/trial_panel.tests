import test_tabs { BrowserTab, css, wait }
import ../helpers/page { column, open_season, open_trial, records_shown, time, verdict }
import ../helpers/seasons {
  heed_clouds_until, heeding_clouds, left_alone_to, left_alone_until, lot, play_to,
}
import ../rules/clock
import ../rules/season { Order, Season }
import ../rules/yard { Plot }

with test_tabs

fn standings(tab: BrowserTab) -> List<Text> { tab.texts(css("#standings li")) }

test "at first every trial that's under way is sound" {
  tab = open_season(Season(1))
  expect standings(tab)[3..5]
    == ["Two varieties Handled evenly Sound", "Washed or honey Harvest due Day 3, 15:45"]
  tab.click("Open Washed or honey")
  expect tab.texts(css("#trial .arms li")) == ["L09 Washed not spread", "L10 Honey not spread"]
  expect tab.count(css("#trial .chart")) == 0
}

test "a shower that's ignored spoils the trials whose lots were covered at different times" {
  season = left_alone_to(3, 15)
  wet = season.station.register.lots[..8].map(record => record.wet_minutes.size)
  expect wet == [11, 11, 13, 24, 11, 22, 22, 11]

  // The first two lots share a bed, so they were wetted alike.
  tab = open_season(season)
  expect standings(tab)[..2] == [
    "Turning of cherry Handled evenly Sound",
    "Depth of parchment Confounded by uneven wetting Spoiled",
  ]
  expect tab.texts(css("#standings .badge")) == ["Sound", "Spoiled", "Spoiled", "Spoiled"]

  tab.click("Open Depth of parchment")
  expect tab.texts(css("#trial td"))[..15] == [
    "Rain (spoiled)", "13 min", "24 min", "Missed turnings", "0", "0", "Extra turnings", "0", "0",
    "Layer depth", "2 cm", "6 cm", "Shade net", "No", "No",
  ]
  expect tab.count(css("#trial .wetting")) == 2 and tab.count(css(".lot-tag.selected")) == 2
}

test "tree shade and sheets count against a lot only once its partner has been spread" {
  var season = left_alone_to(4, 7)
  expect season.give(:spread(lot(9), Plot { bed: :a, first: 0, size: 2 }))
  play_to(edit season, clock.at(4, 22))
  expect season.give(:spread(lot(10), Plot { bed: :c, first: 2, size: 2 }))
  tab = open_season(season)
  tab.click("Open Washed or honey")
  expect tab.texts(css("#trial td"))[15..] == [
    "Tree shade", "None", "None", "Under a sheet", "None", "None", "Open at night", "None", "None",
    "Spread (spoiled)", "Day 4, 07:00", "Day 4, 22:00",
  ]
}

test "an early turning counts while its partner is still in sacks" {
  var season = left_alone_to(4, 7)
  expect season.give(:spread(lot(9), Plot { bed: :a, first: 0, size: 2 }))
  for _ in 0..3 {
    expect season.give(:send(:almaz, :turn(lot(9))))
    _ = season.advance(18)
  }

  // Each of the three came over 100 minutes early, on a protocol of 120.
  expect season.give(:spread(lot(10), Plot { bed: :c, first: 2, size: 2 }))
  expect open_trial(season, :process).texts(css("#trial td"))[6..9] == ["Extra turnings", "2", "0"]
}

test "a trial shows each lot's drying time once it has been measured dry" {
  season = left_alone_until(it => it.station.register.lot(lot(3)).good_readings() == 1)

  // L03 was spread at 10:00 on day 1, so this is about 94 hours later.
  expect clock.at(5, 7) < season.station.now < clock.at(5, 8, minutes: 30)
  tab = open_season(season)
  tab.click("Open Depth of parchment")
  expect tab.texts(css("#trial .arms li"))
    == ["L03 2 cm deep dry in 3.9 days", "L04 6 cm deep not yet dry"]
}

test "a result is put down to the depth that the lot really had" {
  var season = left_alone_to(7, 9)
  expect season.give(:spread(lot(13), Plot { bed: :a, first: 0, size: 4 }))
  expect season.give(:spread(lot(14), Plot { bed: :b, first: 3, size: 1 }))
  tab = open_season(season)
  tab.click("Open Depth of honey")
  expect tab.texts(css("#trial .badge")) == ["Sound"]
  expect tab.texts(css("#trial .arms li"))
    == ["L13 1.5 cm deep not yet dry", "L14 6 cm deep not yet dry"]
}

fn says_final(tab: BrowserTab) -> Bool { tab.has_text(css("#trial"), "are final") }

test "a shower after both results goes on the records, and leaves the verdict and its table alone" {
  set_time_limit(120s)
  at_the_result = open_trial(heeding_clouds(1, clock.at(7, 12, minutes: 19)), :variety)
  cells = at_the_result.texts(css("#trial td"))
  expect cells[..3] == ["Rain", "None", "None"]
  at_the_result.close()

  tab = open_trial(heeding_clouds(1, clock.at(11, 17), except_day: 11), :variety)
  expect verdict(tab) == "Sound Handled evenly" and tab.texts(css("#trial td")) == cells
  expect says_final(tab)
  expect tab.count(css("#trial .wetting")) == 2
  expect records_shown(tab).count(it => it.contains("Two varieties") and it.contains("Rained")) == 2
  expect column(tab, 6)[6..8] == ["20 min", "9 min"]
}

test "the same rain on both lots is uneven if only one was still drying" {
  set_time_limit(120s)
  tab = open_trial(heeding_clouds(3, clock.at(7, 16), except_day: 7), :cherry_turning)
  expect verdict(tab) == "Spoiled Confounded by uneven wetting"
  expect tab.texts(css("#trial td"))[..3] == ["Rain (spoiled)", "None", "11 min"]
  tab.click("Lots")
  expect column(tab, 6)[..2] == ["11 min", "11 min"]
}

test "a doubtful trial can become sound, but not once both its lots have been measured dry" {
  set_time_limit(120s)
  doubtful = "Doubtful Weakened by uneven turning"
  (minute, expected) = each(
    (clock.at(4, 14, minutes: 18), doubtful),
    (clock.at(4, 14, minutes: 46), "Sound Handled evenly"),
    (clock.at(8, 13, minutes: 50), doubtful),
    (clock.at(8, 13, minutes: 51), doubtful),
    (clock.at(12, 15), doubtful),
  )
  tab = open_trial(heeding_clouds(2, minute), :cherry_turning)
  expect verdict(tab) == expected
  expect says_final(tab) == (minute >= clock.at(8, 13, minutes: 51))
}

// L08 is kept under a sheet on day 5, and its partner L07 on day 6.
const covering_in_turn: List<(Int, Order)> = [
  (clock.at(5, 7, minutes: 20), :send(:almaz, :cover(:e))),
  (clock.at(6, 7, minutes: 30), :send(:almaz, :cover(:c))),
]

fn expect_spoiled_by_covering(tab: BrowserTab) {
  expect verdict(tab) == "Spoiled Confounded by uneven covering"
  expect tab.is_visible("It was first spoiled on Day 5, 13:07, and stays spoiled.")
  expect tab.texts(css("#trial td")).has("Under a sheet (spoiled)")
}

test "neglecting the other lot doesn't mend a spoiled trial, and neither does a reload" {
  set_time_limit(120s)
  season = heeding_clouds(1, clock.at(6, 11, minutes: 16), orders: covering_in_turn)
  sheets = season.station.comparison(:variety)?.checks.first_where(it => it.aspect == :sheets)
  expect sheets?.gap == 119

  tab = open_trial(season, :variety)
  expect_spoiled_by_covering(tab)
  tab.reload()
  tab.click("Open Two varieties")
  expect_spoiled_by_covering(tab)
}

test "a reload just after a trial is spoiled, with the clock still running, doesn't mend it" {
  set_time_limit(120s)
  tab = open_trial(
    heeding_clouds(1, clock.at(5, 13, minutes: 6), orders: covering_in_turn),
    :variety,
  )
  expect verdict(tab).starts_with("Doubtful") and tab.count(css("#spoiled-since")) == 0
  tab.click("Slow")
  wait(200ms)
  expect time(tab) == "13:07"
  expect_spoiled_by_covering(tab)
  tab.reload()
  tab.click("Open Two varieties")
  expect_spoiled_by_covering(tab)
}

// What half an hour of rain would put back into a layer of 3 cm, in tenths of a point.
fn single_harm(season: Season, number: Int) -> F64 {
  ((62.0 - season.station.estimate(lot(number)).percent) * 0.33).round()
}

test "a bed's harm goes by the gaps over the whole records, even where the verdict differs" {
  set_time_limit(120s)
  for (season, number, expected, times) in [
    (heeding_clouds(1, clock.at(11, 17), except_day: 11), 7, Verdict.sound, 1.0),
    (heeding_clouds(3, clock.at(7, 16), except_day: 7), 2, Verdict.spoiled, 2.0),
    (
      heeding_clouds(1, clock.at(6, 11, minutes: 16), orders: covering_in_turn),
      8,
      Verdict.spoiled,
      2.0,
    ),
  ] {
    expect season.station.comparison(lot(number).trial)?.verdict() == expected
    expect F64(season.station.harm_to(lot(number))) == times * single_harm(season, number)
  }
}

test "the report doesn't trust a trial that was ever spoiled" {
  set_time_limit(120s)
  var season = heeding_clouds(1, clock.at(6, 11, minutes: 16), orders: covering_in_turn)

  // Taking this sheet off now leaves the gap closed for good.
  expect season.give(:send(:almaz, :uncover(:c)))
  heed_clouds_until(edit season, clock.at(14, 18))
  tab = open_season(season)
  badges = tab.texts(css("#standings .badge"))
  expect badges[3] == "Spoiled"
  expect tab.texts(css(".score strong")) == ["{badges[..3].count(it => it == "Sound")} of 7"]
}
