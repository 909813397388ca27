// What's in view, as measured in Chromium at many sizes of window.
import json
import test_tabs { BoundingBox, BrowserTab, css, open_blank_tab }
import ../rules/season { Season }

with test_tabs

type Pointer = mouse | finger

fn open_at(size: (Int, Int), pointer: Pointer) -> BrowserTab {
  tab = open_blank_tab()
  tab.resize(size.0, size.1)
  if pointer == :finger { tab.add_touch_screen() }
  tab.store(:local, "season", json.encode(Season(3).saved()))
  tab.visit("/")
  tab
}

fn bottom(box: BoundingBox) -> F64 { box.y + box.height }

fn is_in_window(box: BoundingBox, size: (Int, Int)) -> Bool {
  box.x >= 0.0 and box.y >= 0.0 and box.x + box.width <= F64(size.0) and bottom(box) <= F64(size.1)
}

test "on a tablet, or a phone held sideways, Take back's tip is written out" {
  size = each((844, 390), (820, 1180), (1024, 768))
  tab = open_at(size, :finger)
  expect tab.texts(css("#take-back-tip")) == ["There's no order to take back."]
  tab.tap("L05 on E1–2")
  tab.tap("Turn L05")
  tab.tap(css("[role=menuitem]", showing: "Almaz"))
  expect tab.texts(css("#take-back-tip")) == ["Take back: send Almaz to turn L05"]
  expect is_in_window(tab.bounding_box(css("#take-back-tip")), size)
}
