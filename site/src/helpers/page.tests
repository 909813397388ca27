// Opening the page, working its controls and reading it back.
import json
import test_tabs { BrowserTab, css, open_blank_tab, wait }
import ../rules/season { Season }
import ../rules/trials { Trial }

pub type Pointer = mouse | finger

// Opens the page with this text as its save, or as on a first visit if there's none.
pub fn open_save(text: Str?, size: (Int, Int)? = none, pointer: Pointer = :mouse) -> BrowserTab {
  tab = open_blank_tab()
  if size is some((width, height)) { tab.resize(width, height) }
  if pointer == :finger { tab.add_touch_screen() }
  tab.store(:local, "season", text)
  tab.visit("/")
  tab
}

pub fn open_season(
  season: Season,
  size: (Int, Int)? = none,
  pointer: Pointer = :mouse,
) -> BrowserTab {
  open_save(json.encode(season.saved()), size: size, pointer: pointer)
}

pub fn open_trial(season: Season, trial: Trial) -> BrowserTab {
  tab = open_season(season)
  tab.click("Open {trial.title}")
  tab
}

pub fn time(tab: BrowserTab) -> Text { tab.texts(css("#time"))[0] }

// Runs the clock slowly, and pauses it at this time of day.
pub fn run_to(tab: BrowserTab, time_of_day: Str) {
  tab.set_frame_rate(10)
  tab.click("Slow")
  while time(tab) != time_of_day {
    expect tab.is_visible("Pause")
    wait(200ms)
  }

  if tab.is_visible("Pause") { tab.click("Pause") }
}

pub fn choose_move(tab: BrowserTab, label: Str) {
  tab.click(css(".lot-tag[data-lot={label}]"))
  tab.click("Move {label}")
}

// Take back's tip.
pub fn tip(tab: BrowserTab) -> Text {
  tab.attribute("Take back", "data-tip") else panic("the button has a tip")
}

// Neither Take back nor its key changes anything, and each says why.
pub fn expect_refusal(tab: BrowserTab, why: Str) {
  before = (time(tab), tab.stored(:local, "season"))
  expect tab.attribute("Take back", "aria-disabled") == "true" and tip(tab) == why
  tab.press("u")
  expect tab.is_visible(why)
  wait(6s)
  expect not tab.is_visible(why)
  tab.click("Take back")
  expect tab.is_visible(why) and (time(tab), tab.stored(:local, "season")) == before
}

// The open trial's badge and summary.
pub fn verdict(tab: BrowserTab) -> Text { tab.texts(css("#trial .standing"))[0] }

// What the open trial's table gives for each of its two lots.
pub fn row(tab: BrowserTab, aspect: Str) -> List<Text> {
  cells = tab.texts(css("#trial td"))
  at_row = cells.find_where(cell => cell.starts_with(aspect)) else panic("there's no such row")
  cells[at_row + 1..at_row + 3]
}

// A column of the Lots tab, counting from 1.
pub fn column(tab: BrowserTab, number: Int) -> List<Text> {
  cells = tab.texts(css("#lots td"))
  List.filled_by(cells.size / 8, row => cells[8 * row + number - 1])
}

pub fn lines_of(text: Str) -> List<Text> { text.lines().map(line => copy line) }

pub fn last_download(tab: BrowserTab) -> List<Text> {
  file = tab.downloads().last() else panic("nothing was downloaded")
  lines_of(file.text().replace("\u{feff}", ""))
}

// The lines of the CSV file. This leaves the Lots tab open.
pub fn records_shown(tab: BrowserTab) -> List<Text> {
  tab.click("Lots")
  tab.click("Download the records")
  last_download(tab)
}
