import test_tabs { BrowserTab, css }
import ../helpers/page { choose_move, open_season, run_to }
import ../helpers/seasons {
  heed_clouds_until, heeding_clouds, lot, place, with_bed_b_free, with_l11_ordered, with_l11_shaded,
}
import ../rules/clock { at }

with test_tabs

fn listed(tab: BrowserTab) -> List<Text> {
  tab.texts(css("#move option")).map(option => option.cut(' ').0)
}

fn offered(tab: BrowserTab, label: Str) -> List<Text> {
  choose_move(tab, label)
  listed(tab)
}

fn status(tab: BrowserTab) -> List<Text> { tab.texts(css("#move-on-order p")) }

test "a lot is offered the like places that are neither taken nor held" {
  tab = open_season(with_bed_b_free())
  expect offered(tab, "L06") == ["H1–2", "H2–3", "H3–4"]
  expect offered(tab, "L09") == ["A1–2", "A2–3", "B1–2", "B2–3", "B3–4"]
  expect offered(tab, "L11") == ["A1–2", "B1–2", "B2–3", "B3–4", "F3–4"]
  expect tab.texts(css("#move option"))[..2]
    == ["A1–2 · 3 h 28 min of tree shade", "B1–2 · sun all day"]

  tab.click(css("#move button", text: "Move L11 to B3–4"))
  expect tab.is_disabled("Move L11") and tab.count(css("#move")) == 0
  expect offered(tab, "L09") == ["A1–2", "A2–3", "B1–2"]
  run_to(tab, "16:30")
  expect offered(tab, "L09") == ["A1–2", "A2–3", "B1–2", "F2–3", "F3–4"]
}

test "the place that's picked from the list is the one that's ordered, once for a double click" {
  tab = open_season(with_bed_b_free())
  choose_move(tab, "L11")
  tab.type("New place", "F3–4")
  tab.press("enter")
  tab.double_click("Move L11 to F3–4")
  expect status(tab) == ["Its move to F3–4 is on order. It's waiting for a worker."]
}

test "the panel says so when there's nowhere to go" {
  var season = with_l11_shaded(3, at(4, 13, minutes: 32))
  tab = open_season(season)
  expect offered(tab, "L03") == ["B2–4"]
  tab.click("Move L03 to B2–4")
  expect status(tab) == ["Its move to B2–4 is on order. It's waiting for bed B to be uncovered."]
  tab.close()

  expect season.give(:move(lot(6), place("H2–3")))
  crowded = open_season(season)
  expect offered(crowded, "L12") == []
  expect crowded.texts(css("#move p")) == [
    "There's nowhere to move L12. It needs another place of the same size, under the net, that's neither taken nor held.",
  ]
}

test "a choice that she leaves doesn't come back" {
  tab = open_season(with_bed_b_free())
  choose_move(tab, "L11")
  expect tab.count(css("#move")) == 1
  tab.click(each("Leave it here", "Close the record", "Open its partner"))
  expect tab.count(css("#move")) == 0
  tab.click("L11 on F2–3")
  expect tab.count(css("#move")) == 0 and status(tab) == []
}

test "when a better place comes free, a harvest's suggestion follows and an open move's doesn't" {
  tab = open_season(heeding_clouds(3, at(4, 14, minutes: 4)))
  choose_move(tab, "L07")
  expect tab.value("New place") == "C2–3" and tab.is_visible("Spread L09 on A3–4")

  tab.click("Clear L03 for storage")
  expect tab.value("New place") == "C2–3" and tab.is_visible("Spread L09 on B1–2")
  expect listed(tab).filter(it => it.starts_with("B")) == ["B1–2", "B2–3", "B3–4"]

  tab.click("Leave it here")
  tab.click("Move L07")
  expect tab.value("New place") == "B3–4"
}

test "she can send someone to a move, from its panel or by Redirect" {
  tab = open_season(with_l11_ordered(at(4, 16, minutes: 10)))
  tab.click("L11 on F2–3")
  expect status(tab) == ["Its move to B3–4 is on order. Tolosa is on it."]
  tab.click("Send someone to move L11")
  tab.click("Send Almaz")
  expect status(tab) == ["Its move to B3–4 is on order. Almaz is on it."]

  tab.click("Redirect Tolosa")
  tab.click(css("[role=menuitem]", text: "Move"))
  tab.click("Move L11 0 m")
  expect tab.texts(css("li[data-hand=tolosa] .activity")) == ["Gathering L11"]
}

fn in_open_sun(tab: BrowserTab) -> List<Text> {
  tab.texts(css("#harvest option")).filter(option => not option.ends_with("under the net"))
}

test "a harvest isn't offered held sections, even after a reload, until the move is cancelled" {
  var season = with_bed_b_free()
  heed_clouds_until(edit season, at(7, 9))
  tab = open_season(season)
  on_bed_b: List<Text> = ["B1–3 · sun all day", "B2–4 · sun all day"]
  expect in_open_sun(tab) == on_bed_b

  choose_move(tab, "L11")
  tab.click(css("#move button", text: "Move L11 to B3–4"))
  expect in_open_sun(tab) == []
  tab.reload()
  expect in_open_sun(tab) == []

  tab.click("L11 on F2–3")
  tab.click("Cancel the move")
  expect in_open_sun(tab) == on_bed_b
  tab.click("Spread L13 on B1–3")
  expect tab.is_visible("L13 on B1–3")
  expect not tab.has_text(css(".history"), "Moved") and tab.has_text(css(".history"), "Spread")
}

test "no move can be ordered once the season is over" {
  var season = with_bed_b_free()
  heed_clouds_until(edit season, at(14, 17, minutes: 59))
  expect season.give(:move(lot(11), place("B3–4")))
  _ = season.advance(1)
  tab = open_season(season)
  tab.click("L11 on F2–3")
  expect status(tab)
    == ["Its move to B3–4 is on order. The season is over, so it won't be finished."]
  tab.click("Cancel the move")
  tab.click("L11 on F2–3")
  expect status(tab) == [] and tab.is_disabled("Move L11")
}
