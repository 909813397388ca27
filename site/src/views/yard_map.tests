import test_tabs { BrowserTab, css }
import ../helpers { open_season }
import ../rules/season { Season }

with test_tabs

fn on_a_phone(season: Season) -> BrowserTab {
  tab = open_season(season)
  tab.resize(390, 800)
  tab
}

// That's the height of a line of 12-pixel type.
const readable = 13.0

test "on a phone the lot numbers and the bed letters are large enough to read" {
  boxes = on_a_phone(Season(1)).bounding_boxes(css(".lot-tag .name, .letter"))
  expect boxes.size == 8 + 8
  for box in boxes { expect box.height >= readable }
}
