import json
import test_tabs { BrowserTab, css, open_blank_tab, wait }
import ./rules/season { Season }

// Opens the page partway through a season.
pub fn open_season(season: Season) -> BrowserTab {
  tab = open_blank_tab()
  tab.store(:local, "season", json.encode(season.saved()))
  tab.visit("/")
  tab
}

pub fn time(tab: BrowserTab) -> Text { tab.texts(css("#time"))[0] }

// Runs the clock slowly, and pauses it at this time of day.
pub fn run_to(tab: BrowserTab, time_of_day: Str) {
  tab.set_frame_rate(10)
  tab.click("Slow")
  while time(tab) != time_of_day {
    expect tab.is_visible("Pause")
    wait(200ms)
  }

  if tab.is_visible("Pause") { tab.click("Pause") }
}
