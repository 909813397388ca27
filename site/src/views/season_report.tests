import test_tabs { css }
import ../helpers/page { open_season }
import ../helpers/seasons { left_alone_to, lot, play_until, played_to_the_end }
import ../rules/season { Season }
import ../rules/yard { Plot }

with test_tabs

test "clearing the last lot ends the season, and the report adds it up" {
  var saved = played_to_the_end(1, true).saved()
  last = saved.orders.pop()
  saved.records = none  // They have the last lot as stored.
  :clear(tag) =
    (last else panic("there were orders")).order else panic("the last order clears a lot")
  season = Season.restore(saved) else panic("it's a season that was played")
  tab = open_season(season)
  expect tab.count(css("#report")) == 0
  tab.click("Clear {tag.label()} for storage")

  // L03 missed two turnings and L04 none, but the second came after L03 was measured dry.
  expect tab.texts(css("#standings .badge"))
    == ["Sound", "Sound", "Sound", "Sound", "Sound", "Doubtful", "Sound"]
  expect tab.texts(css(".score strong")) == ["6 of 7"]
  expect tab.texts(css("#report dd"))
    == ["14 of 14", "0", "{season.station.log.count(it => it.event is :missed_turning(_))}"]
  expect tab.is_disabled("Run") and tab.is_disabled("Skip ahead")

  tab.click("Start a new season")
  tab.click("Start over")
  expect tab.count(css("#report")) == 0 and tab.is_visible("Cover in this order")
}

test "a season that's neglected runs out of days, with its later harvests still in sacks" {
  tab = open_season(left_alone_to(14, 18))
  expect tab.texts(css("#report dd"))[..2] == ["0 of 14", "8"]
  expect tab.texts(css("#standings small"))[4..] == List.filled(3, "Never got under way")
  expect tab.count(css("#harvest")) == 0
}

test "a trial that was handled evenly gives no result until both lots are dry" {
  var season = left_alone_to(14, 17)
  expect season.give(:spread(lot(13), Plot { bed: :a, first: 0, size: 3 }))
  expect season.give(:spread(lot(14), Plot { bed: :c, first: 2, size: 2 }))
  play_until(edit season, it => it.station.is_over())
  tab = open_season(season)
  badges = tab.texts(css("#standings .badge"))
  expect badges.last() == "Sound"
  expect tab.texts(css(".score strong")) == ["{badges.count(badge => badge == "Sound") - 1} of 7"]
}
