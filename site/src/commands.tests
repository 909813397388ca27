import test_tabs { css, open_tab, wait }
import ./helpers { time }

with test_tabs

test "the keys cover the beds, pause and skip" {
  tab = open_tab("/")
  tab.press("c")
  expect tab.is_visible("Pause") and tab.is_visible("Call off the covering")
  tab.press("p")
  expect tab.is_visible("Run")
  tab.press("n")
  expect time(tab) == "15:45"

  // Under a clear sky, there's nothing to cover for.
  tab.press("c")
  expect tab.is_visible("Run")
  tab.press("3")
  expect tab.attribute(css("button", text: "Fast"), "aria-pressed") == "true"
}

test "a lot opens with Enter, and Escape closes it" {
  tab = open_tab("/")
  tab.press_in("L07 on C1–2", "enter")
  expect tab.is_focused(css("#lot"))
  tab.press("escape")
  expect tab.count(css("#lot")) == 0
}

test "the help stops the clock, and keeps the keys from acting behind it" {
  tab = open_tab("/")
  tab.click("Run")
  tab.click("How it works")
  opened_at = time(tab)
  tab.press("p")
  wait(2s)
  tab.click("Back to the beds")
  expect time(tab) == opened_at
}

test "typing to find an item in a menu runs no shortcut" {
  tab = open_tab("/")
  tab.click("Redirect Almaz")
  tab.press("c")
  expect tab.is_focused("Cover") and tab.is_visible("Cover in this order")
}
