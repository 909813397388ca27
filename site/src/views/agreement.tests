// Every view of a lot has to agree with the register. The season here is the fixed save's, in which
// lots have several wettings, missed turnings and readings, and partners differ in all of those.
import test_tabs { css }
import ../helpers/page { column, open_save, open_season, records_shown }
import ../helpers/seasons { first_save, first_save_at, left_alone_to }
import ../rules/clock
import ../rules/lot { Lot }
import ../rules/season
import ../rules/station { Station }
import ../rules/yard { Plot }

with test_tabs

// Some lots have no reading at the first of these, and one good reading or two at the next ones.
const moments = [clock.at(3, 16), clock.at(7, 15), clock.at(11, 12, minutes: 1), clock.at(14, 11)]

fn figure(tenths: Int) -> Text { "{tenths / 10}.{tenths % 10}%" }

fn status(record: Lot) -> Text {
  match (record.stage, record.good_readings()) {
    (:stored(_, _), _) => "Stored"
    (:drying(_), 0) => "Drying"
    (:drying(_), 1) => "1 reading in range"
    (:drying(_), _) => "Ready to clear"
    else => "In sacks"
  }
}

fn place_text(record: Lot) -> Text {
  label = record.spread()?.plot.label() else return ""
  if status(record) == "Stored" { "was {label}" } else { label }
}

test "the moments have lots of every status, and drying ones with many mishaps or none" {
  lots = moments.flat_map(minute => copy first_save_at(minute).station.register.lots)
  expect Set.of(lots.map(status)).size == 5
  drying = lots.filter(record => record.stage is :drying(_))
  expect drying.any(record => record.wettings().size > 1 and record.missed_turns.size > 1)
  expect drying.any(record => record.wet_minutes.is_empty())
  expect drying.any(record => record.readings.is_empty())
}

test "the table has each lot's place, its latest reading, its mishaps and its status" {
  season = first_save_at(each(moments))
  lots = season.station.register.lots.filter(record => record.stage is not :unpicked)
  tab = open_season(season)
  tab.click("Lots")
  expect column(tab, 1) == lots.map(it => it.tag.label())
  expect column(tab, 3) == lots.map(place_text)
  expect column(tab, 5)
    == lots.map(it => it.readings.last().map(last => figure(last.tenths)) else "")
  expect column(tab, 6)
    == lots.map(it => if it.wet_minutes.is_empty() { "None" } else { "{it.wet_minutes.size} min" })
  expect column(tab, 7) == lots.map(it => "{it.missed_turns.size}")
  expect column(tab, 8) == lots.map(status)
}

test "each lot's panel lists and charts all that's on its record, even once it's stored" {
  set_time_limit(120s)
  season = first_save_at(moments[2])
  tab = open_season(season)
  tab.click("Lots")
  for record in season.station.register.lots {
    if record.spread() is none { continue }
    tab.click("Open {record.tag.label()}")
    (wettings, missed) = (record.wettings().size, record.missed_turns.size)
    expect tab.count(css("[data-kind=wetting]")) == wettings
    expect tab.count(css("#lot .wetting")) == wettings
    expect tab.count(css("[data-kind=missed_turning]")) == missed
    expect tab.count(css("#lot .chart .missed")) == missed
    expect tab.count(css("#lot .chart .reading")) == record.readings.size

    good = record.readings.filter(it => 100 <= it.tenths <= 120).reversed()
    expect tab.texts(css("[data-kind=good_reading] span"))
      == good.map(it => "Measured {figure(it.tenths)}")
  }
}

test "the labels on the map mark the wetted, the neglected and the ready, and no others" {
  season = first_save_at(each(moments))
  lots = season.station.register.lots.filter(record => record.stage is :drying(_))
  tab = open_season(season)
  expect tab.texts(css(".lot-tag.ready .name"))
    == lots.filter(it => it.can_be_cleared(season.station.now)).map(it => it.tag.label())
  expect tab.texts(css(".lot-tag:has(.drop) .name"))
    == lots.filter(it => it.wet_minutes.size > 0).map(it => it.tag.label())
  expect tab.texts(css(".lot-tag .missed-count"))
    == lots.filter(it => it.missed_turns.size > 0).map(it => "{it.missed_turns.size}")
}

test "the logbook has every wetting, missed turning and reading, under the right lot" {
  station = first_save_at(moments[3]).station
  for record in station.register.lots {
    label = record.tag.label()
    expect logged(station, "{label} was caught in the rain.")
      == record.wettings().map(it => it.from)
    expect logged(station, "{label} missed a turning.") == record.missed_turns
    expect logged(station, " measured {label} at ") == record.readings.map(it => it.minute)
    if record.stage is :stored(_, minute) {
      expect logged(station, "{label} has two readings in range.").last()
        == record.readings.last()?.minute
      expect logged(station, "{label} was cleared for storage.") == [minute]
    }
  }
}

fn logged(station: Station, words: Str) -> List<Int> {
  station.log.filter(entry => entry.event.sentence().contains(words)).map(entry => entry.minute)
}

test "the report counts the mishaps of the lots in the store" {
  tab = open_save(first_save)
  expect tab.texts(css("#report dd")) == ["14 of 14", "12", "42"]
}

test "wherever a lot is spread, every view names the treatment that it really gets" {
  set_time_limit(120s)
  (number, plot, treatment) = each(
    (13, Plot { bed: :a, first: 0, size: 4 }, "1.5 cm deep"),
    (13, Plot { bed: :h, first: 0, size: 3 }, "2 cm deep"),
    (14, Plot { bed: :a, first: 0, size: 1 }, "6 cm deep"),
    (11, Plot { bed: :h, first: 0, size: 2 }, "Under the net"),
    (12, Plot { bed: :a, first: 0, size: 2 }, "Open sun"),
    (10, Plot { bed: :h, first: 0, size: 1 }, "Honey"),
  )
  var season = left_alone_to(7, 9)
  expect season.give(:spread(seasons.lot(number), plot))
  (tab, label) = (open_season(season), seasons.lot(number).label())

  expect tab.texts(css(".arms li")).has("{label} {treatment} not yet dry")
  expect records_shown(tab).last() is some(line)
    and line.starts_with(label)
    and line.contains(",{treatment},")
  expect column(tab, 2)[number - 1] == treatment
  tab.click("Open {label}")
  expect tab.texts(css("#lot h2")) == ["{label} · {treatment}"]
}
