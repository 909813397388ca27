import test_tabs { BrowserTab, css }
import ../helpers/page { choose_move, open_season, run_to }
import ../helpers/seasons {
  heed_clouds_until, heeding_clouds, left_alone_to, lot, place, play_until, with_bed_b_free,
  with_l11_ordered,
}
import ../rules/clock { at }
import ../rules/season { Season }
import ../rules/yard { Plot }

with test_tabs

// The page opens in a wide window, so this also sees that the map follows a resizing.
fn on_a_phone(season: Season) -> BrowserTab {
  tab = open_season(season)
  tab.resize(390, 800)
  tab
}

// That's the height of a line of 12-pixel type.
const readable = 13.0

test "on a phone the lot numbers and the bed letters are large enough to read" {
  boxes = on_a_phone(Season(1)).bounding_boxes(css(".lot-tag .name, .letter"))
  expect boxes.size == 8 + 8
  for box in boxes { expect box.height >= readable }
}

// Bed A has four lots of one section each, a harvest is waiting, and clouds have ranked the beds.
fn crowded() -> Season {
  var season = left_alone_to(7, 9)
  for first in 0..4 {
    expect season.give(:spread(lot(9 + first), Plot { bed: :a, first, size: 1 }))
  }

  play_until(edit season, it => it.station.sky() is :building(_))
  season
}

test "however crowded a phone's map is, each name on it is readable, whole and clear of the rest" {
  set_time_limit(120s)
  tab = on_a_phone(crowded())
  map = tab.bounding_box(css("svg[role=group]"))
  expect map.width == tab.bounding_box(css(".scene")).width

  boxes = tab.bounding_boxes(css(".lot-tag .name, .letter, .preview text, .map-rank text"))
  expect boxes.size == 12 + 8 + 1 + 7
  for box in boxes {
    expect box.height >= readable
    expect map.x <= box.x and box.x + box.width <= map.x + map.width and map.y <= box.y
    expect boxes.count(other => other.overlaps(box)) == 1
  }
}

fn section(label: Str) -> Text { css("[data-section={label}]") }

test "the map shows a held place until its move is finished or cancelled" {
  tab = open_season(with_l11_ordered(at(4, 16, minutes: 29)))
  expect tab.attribute(css(".held"), "aria-label") == "B3–4 is held for L11"
  expect tab.attribute(css(".held"), "transform") == "translate(550 66)"
  if each(true, false) {
    run_to(tab, "16:30")
  } else {
    tab.click("L11 on F2–3")
    tab.click("Cancel the move")
  }

  expect tab.count(css(".held")) == 0
}

test "while she's choosing a move, the map picks for it and not for a waiting harvest" {
  var season = with_bed_b_free()
  heed_clouds_until(edit season, at(7, 9))
  tab = open_season(season)
  choose_move(tab, "L11")
  expect tab.texts(css(".preview")) == ["L11?"]

  // Those are A1–2, B1–4 and F3–4.
  expect tab.count(css(".free")) == 8
  for (label, picked) in [("A2", "A1–2"), ("B2", "B2–3"), ("F3", "F3–4"), ("B1", "B1–2")] {
    tab.click(section(label))
    expect tab.value("New place") == picked
  }

  tab.click("Move L11 to B1–2")
  expect tab.texts(css(".preview")) == ["L13?"]
  expect tab.count(section("B2")) == 0 and tab.count(section("B3")) == 1
}

test "a place that she picked for a harvest gives way to a move, and comes back if that's cancelled" {
  tab = open_season(heeding_clouds(3, at(3, 15, minutes: 45)))
  expect tab.is_visible("Spread L09 on A3–4")
  tab.click(section("F2"))
  expect tab.is_visible("Spread L09 on F2–3")

  choose_move(tab, "L07")
  tab.click(section("F4"))
  tab.click("Move L07 to F3–4")
  expect tab.is_visible("Spread L09 on A3–4")
  tab.click("Cancel the move")
  expect tab.is_visible("Spread L09 on F2–3")
}

test "on a phone a move can be picked on the lot's own section, and held places can be read" {
  set_time_limit(120s)
  var season = with_bed_b_free()
  expect season.give(:move(lot(4), place("B1")))
  tab = open_season(season, size: (360, 740), pointer: :finger)
  tab.tap("L11 on F2–3")
  tab.tap("Move L11")
  tab.tap(section("F3"))
  expect not tab.overflows_horizontally(css("html"))
  tab.tap("Move L11 to F3–4")
  expect not tab.overflows_horizontally(css("html"))

  tab.resize(390, 800)
  expect tab.count(css(".held")) == 2
  boxes = tab.bounding_boxes(css(".lot-tag .name, .letter, .held .name"))
  for box in boxes {
    expect box.height >= readable and boxes.count(other => other.overlaps(box)) == 1
  }
}
