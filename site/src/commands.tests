import json
import test_tabs { BrowserTab, css, open_tab, wait }
import ./helpers/page { open_season, time }
import ./helpers/seasons { left_alone_to, left_alone_until, ready_lots }
import ./rules/season { Order, Saved, Season }

with test_tabs

test "the keys cover the beds, pause and skip" {
  tab = open_tab("/")
  tab.press("c")
  expect tab.is_visible("Pause") and tab.is_visible("Call off the covering")
  tab.press("p")
  expect tab.is_visible("Run")
  tab.press("n")
  expect time(tab) == "15:45"

  // Under a clear sky, there's nothing to cover for.
  tab.press("c")
  expect tab.is_visible("Run")
  tab.press("3")
  expect tab.attribute(css("button", text: "Fast"), "aria-pressed") == "true"
}

test "a lot opens with Enter, and Escape closes it" {
  tab = open_tab("/")
  tab.press_in("L07 on C1–2", "enter")
  expect tab.is_focused(css("#lot"))
  tab.press("escape")
  expect tab.count(css("#lot")) == 0
}

test "the help stops the clock, and keeps the keys from acting behind it" {
  tab = open_tab("/")
  tab.click("Run")
  tab.click("How it works")
  expect tab.is_visible("Moving a lot")
  opened_at = time(tab)
  tab.press("p")
  wait(2s)
  tab.click("Back to the beds")
  expect time(tab) == opened_at
}

test "typing to find an item in a menu runs no shortcut" {
  tab = open_tab("/")
  tab.click("Redirect Almaz")
  tab.press("c")
  expect tab.is_focused("Cover") and tab.is_visible("Cover in this order")
}

fn with_the_order_given() -> BrowserTab {
  var season = Season(1)
  expect season.give(:cover_all)
  open_season(season)
}

test "a double click on Skip ahead stops at the first decision" {
  tab = with_the_order_given()
  tab.double_click("Skip ahead")
  expect time(tab) == "15:45"
}

test "holding N stops at the first decision" {
  tab = with_the_order_given()
  tab.key_down("n")
  tab.key_repeat("n")
  expect time(tab) == "15:45"
}

test "a yes to one shower doesn't skip a decision that another tab has reached since" {
  first = open_season(Season(1))
  first.click("Skip ahead")
  second = open_tab("/")
  second.click("Cover in this order")
  second.click("Skip ahead")
  wait(1s)
  first.click("Continue here")
  first.click("Take the chance")
  expect time(first) == "15:45"
}

type Press = once | double_click | held_enter

fn saved_after(season: Season, button: Str, how: Press) -> Saved {
  tab = open_season(season)
  match how {
    :once => tab.click(button)
    :double_click => tab.double_click(button)
    :held_enter => {
      tab.focus(button)
      tab.key_down("enter")
      for _ in 0..2 { tab.key_repeat("enter") }
    }
  }

  saved = json.decode<Saved>(tab.stored(:local, "season") else panic("a season was saved"))
  tab.close()
  saved
}

fn under_sheets(last_order: Order) -> Season {
  var season = Season(1)
  expect season.give(:cover_all)
  _ = season.advance(21)
  expect season.give(last_order)
  season
}

type Step = cover | call_off | keep_covered | skip | spread | clear

fn ready_for(step: Step) -> (Season, Text) {
  match step {
    :cover => (Season(1), "Cover in this order")
    :call_off => (under_sheets(:cover_all), "Call off the covering")
    :keep_covered => (under_sheets(:uncover_all), "Keep the sheets on")
    :skip => (under_sheets(:cover_all), "Skip ahead")
    :spread => (left_alone_to(4, 10), css("#harvest .primary"))
    :clear =>
      (left_alone_until(it => ready_lots(it).size == 2), css("#ready .row:first-of-type button"))
  }
}

test "a double click or a held key does what one press does, and no more" {
  set_time_limit(240s)
  (season, button) = ready_for(each(Step.all))
  once = saved_after(season, button, :once)
  expect once != season.saved()
  for how in [Press.double_click, :held_enter] {
    saved = saved_after(season, button, how)

    // An order to cover starts the clock, so a minute of it may have been saved too.
    expect saved.orders == once.orders and (saved.now - once.now).abs() <= 1
  }
}
