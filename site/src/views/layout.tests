// What's in view, as measured in Chromium at many sizes of window.
import random
import test_tabs { BoundingBox, BrowserTab, css }
import ../helpers/page { Pointer, open_season }
import ../rules/season { Season }

with test_tabs

fn bottom(box: BoundingBox) -> F64 { box.y + box.height }

fn is_in_window(box: BoundingBox, size: (Int, Int)) -> Bool {
  box.x >= 0.0 and box.y >= 0.0 and box.x + box.width <= F64(size.0) and bottom(box) <= F64(size.1)
}

test "on a tablet, or a phone held sideways, Take back's tip is written out" {
  size = each((844, 390), (820, 1180), (1024, 768))
  tab = open_season(Season(3), size: size, pointer: :finger)
  expect tab.texts(css("#take-back-tip")) == ["There's no order to take back."]
  tab.tap("L05 on E1–2")
  tab.tap("Turn L05")
  tab.tap(css("[role=menuitem]", showing: "Almaz"))
  expect tab.texts(css("#take-back-tip")) == ["Take back: send Almaz to turn L05"]
  expect is_in_window(tab.bounding_box(css("#take-back-tip")), size)
}

// These are on both sides of each width at which the layout changes.
const sizes: List<(Int, Int)> = [
  (320, 568), (390, 844), (667, 375), (700, 500), (701, 500), (820, 1180), (844, 390), (900, 220),
  (980, 700), (981, 700), (1024, 768), (1100, 768), (1180, 820), (1279, 300), (1280, 800),
  (1366, 220), (1920, 1080), (2560, 1440),
]

test "the tip is under the buttons on a touch screen of any size, and with a mouse if it's narrow" {
  pointer = each(Pointer.all)
  tab = open_season(Season(3), size: sizes[0], pointer: pointer)
  for size in sizes {
    tab.resize(size.0, size.1)
    expect tab.is_visible(css("#take-back-tip")) == (pointer == :finger or size.0 <= 700)
    if not tab.is_visible(css("#take-back-tip")) { continue }

    (tip, run) = (tab.bounding_box(css("#take-back-tip")), tab.bounding_box("Run"))
    expect is_in_window(tip, size) and tip.x == run.x
    expect tab.bounding_boxes(css(".controls button")).all(button => bottom(button) <= tip.y)
  }
}

fn press(tab: BrowserTab, pointer: Pointer, target: Str) {
  if pointer == :finger { tab.tap(target) } else { tab.click(target) }
}

// The name and the Close button are in the window, below the top bar, and not cut off by the desk.
fn expect_heading(tab: BrowserTab, size: (Int, Int), name: Str) {
  expect tab.texts(css(":is(#lot, #trial) h2")) == [name]
  (bar, desk) = (tab.bounding_box(css("main > header")), tab.bounding_box(css("#desk")))
  for box in tab.bounding_boxes(css(":is(#lot, #trial) > header > *")) {
    expect is_in_window(box, size) and box.y >= bottom(bar)
    expect box.y >= desk.y and bottom(box) <= bottom(desk)
  }
}

test "a lot that's opened from the foot of the page shows its name, and so does a trial" {
  (size, pointer) = (each((1024, 768), (1100, 768), (844, 390)), each(Pointer.all))
  tab = open_season(Season(3), size: size, pointer: pointer)
  press(tab, pointer, "Lots")
  tab.scroll_by("Open L05", 0.0, 9000.0)
  press(tab, pointer, "Open L05")
  expect_heading(tab, size, "L05 · Open sun")
  press(tab, pointer, "Close the record")
  expect tab.count(css("#lot")) == 0

  press(tab, pointer, "Open Two varieties")
  expect_heading(tab, size, "Two varieties")
  press(tab, pointer, "Open L05")
  press(tab, pointer, "Open its trial")
  expect_heading(tab, size, "Shade on parchment")
  press(tab, pointer, "Close the trial")
  expect tab.count(css("#trial")) == 0
}

// Each way of opening a lot or a trial, some from a panel that the step before has left open.
const openings: List<(Text, Text)> = [
  (css("#lots button", text: "L05"), "L05 · Open sun"),
  (css("#lots button", text: "L05"), "L05 · Open sun"),
  ("Open its partner", "L06 · Under the net"),
  ("Open its trial", "Shade on parchment"),
  (css("#trial button", text: "L05"), "L05 · Open sun"),
  ("Open Two varieties", "Two varieties"),
  ("Open Turning of cherry", "Turning of cherry"),
  ("L08 on E3–4", "L08 · Variety 74158"),
]

test "whatever she opens shows its name and its Close button, at any size and after any scrolling" {
  set_time_limit(120s)
  (size, pointer) = (each(sizes), each(Pointer.all))
  tab = open_season(Season(3), size: size, pointer: pointer)
  press(tab, pointer, "Lots")
  var rng = random.new(size.0)
  for (target, name) in openings {
    // The wheel moves the desk or the page, and the keyboard then presses without scrolling again.
    tab.focus(target)
    tab.scroll_by(target, 0.0, [-9000.0, -60.0, 60.0, 9000.0][rng.below(4)])
    tab.press("enter")
    expect_heading(tab, size, name)
  }

  press(tab, pointer, "Open L05")
  expect_heading(tab, size, "L05 · Open sun")
}
