import test_tabs { css, open_tab, wait }
import ./helpers/page { open_season, run_to, time }

with test_tabs

test "a reload keeps the time and the orders, even while the clock is running" {
  tab = open_tab("/")
  tab.click("Cover in this order")
  wait(3900ms)
  expect time(tab) == "13:28"
  tab.reload()
  expect time(tab) == "13:28" and tab.count(css(".sheet.on")) == 2
  expect tab.is_visible("Run") and tab.is_visible("Call off the covering")
}

test "a tab that has fallen behind has to catch up before it can play" {
  first = open_tab("/")
  first.click("Run")
  second = open_tab("/")
  second.click("Cover in this order")
  second.click("Skip ahead")
  wait(5s)
  expect first.is_visible("This season has moved on in another tab")
  first.click("Continue here")
  expect time(first) == "15:45" and time(second) == "15:45"
}

test "a new season starts only once that's confirmed" {
  tab = open_season(Season(1))
  run_to(tab, "13:25")
  tab.click("More")
  tab.click("New season…")
  tab.click("Cancel")
  expect time(tab) == "13:25"
  tab.click("More")
  tab.click("New season…")
  tab.click("Start over")
  tab.reload()
  expect time(tab) == "13:20"
}
