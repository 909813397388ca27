import test_tabs { BrowserTab, css, wait }

pub fn time(tab: BrowserTab) -> Text { tab.texts(css("#time"))[0] }

// Runs the clock slowly, and pauses it at this time of day.
pub fn run_to(tab: BrowserTab, time_of_day: Str) {
  tab.set_frame_rate(10)
  tab.click("Slow")
  while time(tab) != time_of_day {
    expect tab.is_visible("Pause")
    wait(200ms)
  }

  if tab.is_visible("Pause") { tab.click("Pause") }
}
