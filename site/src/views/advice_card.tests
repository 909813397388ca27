import test_tabs { BrowserTab, css }
import ../helpers/page { open_season, run_to }
import ../helpers/seasons { heed_clouds_until, lot, place, with_bed_b_free, with_l11_shaded }
import ../rules/clock { at }

with test_tabs

fn advice(tab: BrowserTab) -> List<Text> { tab.texts(css("#worth-moving :is(p, button)")) }

const for_l11: List<Text> = [
  "Shade on honey Takes a difference in tree shade of 2 h 28 min a day to none.",
  "Move L11 to B3–4",
]

test "once a sunny bed is free, one press orders L11 out from under its tree" {
  tab = open_season(with_l11_shaded(3, at(4, 15, minutes: 59)))
  expect tab.count(css("#worth-moving")) == 0
  tab.click("Clear L03 for storage")
  expect advice(tab) == for_l11

  tab.click("Move L11 to B3–4")
  expect tab.count(css("#worth-moving")) == 0
  run_to(tab, "16:29")
  expect tab.is_visible("L11 on F2–3")
  run_to(tab, "16:30")
  expect tab.is_visible("L11 on B3–4") and tab.count(css("#worth-moving")) == 0
}

test "a trial isn't listed while its other lot has a move on order" {
  var season = with_bed_b_free()
  expect season.give(:move(lot(12), place("H1–2")))
  tab = open_season(season)
  expect advice(tab) == []
  tab.click("L12 on G1–2")
  tab.click("Cancel the move")
  expect advice(tab) == for_l11
}

test "the advice passes over a place that's held for another lot" {
  var season = with_bed_b_free()
  expect season.give(:move(lot(4), place("B4")))
  expect advice(open_season(season)) == [for_l11[0], "Move L11 to B2–3"]
}

test "a trial isn't listed once the shade has spoiled it" {
  var season = with_bed_b_free()
  expect season.give(:move(lot(11), place("A1–2")))
  while season.station.comparison(:honey_shade)?.spoiled_since() is none {
    heed_clouds_until(edit season, season.station.now + 60)
  }

  expect [11, 12].all(number => not season.station.register.lot(lot(number)).is_measured_dry())
  expect advice(open_season(season)) == []
}
