import test_tabs { BrowserTab, css }
import ../helpers/page { open_season }
import ../helpers/seasons { left_alone_to, lot }

with test_tabs

fn number(tab: BrowserTab, selector: Literal, name: Str) -> F64 {
  (tab.attribute(css(selector), name) else "").to_float() else panic("that isn't a number")
}

test "a lot's chart puts its start, its reading and its wetting where the axes say" {
  season = left_alone_to(3, 15)
  tab = open_season(season)
  tab.click("L04 on F1")
  expect tab.texts(css("#lot .day")) == ["1", "2", "3", "4"]

  // A day is 75.5 wide, from 32. The lot was spread at 10:00 on day 1, at 46%, whose height is
  // 138 - 130 × ln(46 / 7.5) / ln(66 / 7.5).
  expect (tab.attribute(css("#lot polyline.estimate"), "points") else "").starts_with("63.5,29.6 ")
  expect number(tab, "#lot .range", "y") == 109.9 and number(tab, "#lot .range", "height") == 10.9

  // It was measured at 10:36 on day 3, and the rain came at 13:44.
  reading = season.station.register.lot(lot(4)).readings[0]
  expect number(tab, "#lot .reading", "cx") == 216.3
  expect (
    number(tab, "#lot .reading", "cy") - (138.0 - 59.78 * (reading.percent() / 7.5).ln())
  ).abs() < 0.1
  expect (tab.attribute(css("#lot .wetting"), "d") else "").starts_with("M226.2 ")
}

test "the true moisture is hidden until the season is over" {
  tab = open_season(left_alone_to(14, 17))
  tab.click("L04 on F1")
  expect tab.count(css("#lot .estimate")) == 1 and tab.count(css("#lot .truth")) == 0
  tab.click("Skip ahead")
  tab.click("L04 on F1")
  truth = tab.attribute(css("#lot .truth"), "points") else ""
  expect truth.starts_with("41,29.6 ") and truth != tab.attribute(css("#lot .estimate"), "points")
}
