import test_tabs { BrowserTab, css, open_tab, wait }
import ./helpers { open_season, time }
import ./rules/season { Season }

with test_tabs

test "the keys cover the beds, pause and skip" {
  tab = open_tab("/")
  tab.press("c")
  expect tab.is_visible("Pause") and tab.is_visible("Call off the covering")
  tab.press("p")
  expect tab.is_visible("Run")
  tab.press("n")
  expect time(tab) == "15:45"

  // Under a clear sky, there's nothing to cover for.
  tab.press("c")
  expect tab.is_visible("Run")
  tab.press("3")
  expect tab.attribute(css("button", text: "Fast"), "aria-pressed") == "true"
}

test "a lot opens with Enter, and Escape closes it" {
  tab = open_tab("/")
  tab.press_in("L07 on C1–2", "enter")
  expect tab.is_focused(css("#lot"))
  tab.press("escape")
  expect tab.count(css("#lot")) == 0
}

test "the help stops the clock, and keeps the keys from acting behind it" {
  tab = open_tab("/")
  tab.click("Run")
  tab.click("How it works")
  opened_at = time(tab)
  tab.press("p")
  wait(2s)
  tab.click("Back to the beds")
  expect time(tab) == opened_at
}

test "typing to find an item in a menu runs no shortcut" {
  tab = open_tab("/")
  tab.click("Redirect Almaz")
  tab.press("c")
  expect tab.is_focused("Cover") and tab.is_visible("Cover in this order")
}

fn with_the_order_given() -> BrowserTab {
  var season = Season(1)
  expect season.give(:cover_all)
  open_season(season)
}

test "a double click on Skip ahead stops at the first decision" {
  tab = with_the_order_given()
  tab.double_click("Skip ahead")
  expect time(tab) == "15:45"
}

test "holding N stops at the first decision" {
  tab = with_the_order_given()
  tab.key_down("n")
  tab.key_repeat("n")
  expect time(tab) == "15:45"
}

test "a yes to one shower doesn't skip a decision that another tab has reached since" {
  first = open_season(Season(1))
  first.click("Skip ahead")
  second = open_tab("/")
  second.click("Cover in this order")
  second.click("Skip ahead")
  wait(1s)
  first.click("Continue here")
  first.click("Take the chance")
  expect time(first) == "15:45"
}
