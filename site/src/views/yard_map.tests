import test_tabs { BrowserTab, css }
import ../helpers { left_alone_to, lot, open_season, play_until }
import ../rules/season { Season }
import ../rules/yard { Plot }

with test_tabs

fn on_a_phone(season: Season) -> BrowserTab {
  tab = open_season(season)
  tab.resize(390, 800)
  tab
}

// That's the height of a line of 12-pixel type.
const readable = 13.0

test "on a phone the lot numbers and the bed letters are large enough to read" {
  boxes = on_a_phone(Season(1)).bounding_boxes(css(".lot-tag .name, .letter"))
  expect boxes.size == 8 + 8
  for box in boxes { expect box.height >= readable }
}

// Bed A has four lots of one section each, a harvest is waiting, and clouds have ranked the beds.
fn crowded() -> Season {
  var season = left_alone_to(7, 9)
  for first in 0..4 {
    expect season.give(:spread(lot(9 + first), Plot { bed: :a, first, size: 1 }))
  }

  play_until(edit season, it => it.station.sky() is :building(_))
  season
}

test "however crowded a phone's map is, each name on it is readable, whole and clear of the rest" {
  set_time_limit(120s)
  tab = on_a_phone(crowded())
  map = tab.bounding_box(css("svg[role=group]"))
  expect map.width == tab.bounding_box(css(".scene")).width

  boxes = tab.bounding_boxes(css(".lot-tag .name, .letter, .preview text, .map-rank text"))
  expect boxes.size == 12 + 8 + 1 + 7
  for box in boxes {
    expect box.height >= readable
    expect map.x <= box.x and box.x + box.width <= map.x + map.width and map.y <= box.y
    expect boxes.count(other => other.overlaps(box)) == 1
  }
}
