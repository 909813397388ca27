import test_tabs { css }
import ../helpers/page { column, open_season }
import ../helpers/seasons { left_alone_to, left_alone_until, lot, ready_lots }
import ../rules/season { Season }

with test_tabs

test "there's a curve for each lot that has been spread" {
  tab = open_season(left_alone_to(3, 16))
  expect tab.texts(css(".curves h3")).size == 5
  expect tab.count(css(".curves polyline.estimate")) == 8
}

test "the table has each harvested lot, and sorts by rain as a number" {
  season = left_alone_to(3, 16)
  tab = open_season(season)
  tab.click("Lots")
  expect column(tab, 3) == ["D1–2", "D3–4", "B1–3", "F1", "E1–2", "G3–4", "C1–2", "E3–4", "", ""]
  expect column(tab, 4)[3] == season.station.batches[3].estimate.text()
  expect column(tab, 5)[3] == "{F64(season.station.register.lots[3].readings[0].tenths) / 10.0}%"
  expect column(tab, 8)[7..] == ["Drying", "In sacks", "In sacks"]

  tab.click("Rain")
  expect column(tab, 1) == ["L09", "L10", "L01", "L02", "L05", "L08", "L03", "L06", "L07", "L04"]
  expect column(tab, 6).last() == "24 min"
  tab.click("Open L04")
  expect tab.texts(css("#lot h2")) == ["L04 · 6 cm deep"]
}

test "the table says where a stored lot dried" {
  var season = left_alone_until(it => ready_lots(it).has(lot(3)))
  expect season.give(:clear(lot(3)))
  tab = open_season(season)
  tab.click("Lots")
  expect column(tab, 3)[1..4] == ["D3–4", "was B1–3", "F1"]
}

test "the download has every line of every record, and no estimate" {
  tab = open_season(left_alone_to(3, 16))
  tab.click("Lots")
  tab.click("Download the records")
  lines = tab.downloads()[0].text().lines()
  expect lines[0].ends_with("Lot,Trial,Treatment,Day,Time,Entry")

  // Eight lots have been spread and wetted, and the first four have been measured.
  expect lines.size == 1 + 8 + 8 + 4
  expect lines.filter(line => line.starts_with("L07")) == [
    "L07,Two varieties,Variety 74110,2,14:00,Spread 3 cm deep on C1–2",
    "L07,Two varieties,Variety 74110,3,13:44,Rained on for 22 min",
  ]
}

test "the logbook starts with the latest entry, and can be searched" {
  tab = open_season(left_alone_to(3, 16))
  tab.click("Logbook")
  expect tab.texts(css("#logbook td"))[..2]
    == ["Day 3, 15:45", "L09 and L10 came in from the field."]
  tab.type(css("input[type=search]"), "L07")
  expect tab.texts(css("#logbook td:last-child")) == [
    "L07 was caught in the rain.",
    "L07 was spread on C1–2.",
    "L07 and L08 came in from the field.",
  ]
}

test "covering for the first shower costs the two lots that were overdue a turning each" {
  var season = Season(1)
  expect season.give(:cover_all)
  _ = season.advance(180)
  tab = open_season(season)
  tab.click("Lots")
  expect column(tab, 7) == ["0", "1", "1", "0", "0", "0", "0", "0", "0", "0"]
  expect column(tab, 6).all(rain => rain == "None")

  // L03 was 8 minutes overdue at 13:20, so it was an hour late at 14:11. That's 2.591 days along.
  tab.click("Open L03")
  expect (tab.attribute(css("#lot .missed"), "d") else "").starts_with("M227.6 ")
}
