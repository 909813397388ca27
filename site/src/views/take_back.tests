// Taking an order back, by its button and its key.
import test_tabs { BrowserTab, css, wait }
import ../helpers/page { expect_refusal, open_season, open_trial, records_shown, run_to, time, tip }
import ../helpers/seasons {
  heed_clouds_until, heeding_clouds, lot, place, with_bed_b_free, with_l11_ordered, with_l11_shaded,
}
import ../rules/clock { at }
import ../rules/season { Order, Season }

with test_tabs

fn activity(tab: BrowserTab, hand: Str) -> Text {
  tab.texts(css("li[data-hand={hand}] .activity"))[0]
}

fn redirect(tab: BrowserTab, name: Str, kind: Str, job: Str) {
  tab.click("Redirect {name}")
  tab.click(kind)
  tab.click(tab.texts(css("[role=menuitem]")).first_where(it => it.starts_with(job)) else job)
}

fn covered(tab: BrowserTab) -> Text {
  ["A", "B", "C", "D", "E", "F", "G", "H"]
    .filter(bed => tab.count(css(".sheet.on[data-bed={bed}]")) == 1)
    .join("")
}

test "the order to cover is taken back, and offered again" {
  tab = open_season(Season(3))
  expect_refusal(tab, "There's no order to take back.")
  plan = tab.texts(css("#cover li"))
  tab.click("Cover in this order")
  run_to(tab, "13:35")
  expect covered(tab) == "BDE" and tip(tab) == "Take back: cover the beds"
  expect tab.attribute("Take back", "aria-disabled") == "false"

  tab.click("Take back")
  expect time(tab) == "13:20" and tab.is_visible("Run") and covered(tab) == ""
  expect tab.texts(css(".activity"))[..2] == ["Turning L03", "Turning L02"]
  expect tab.is_visible("Cover in this order") and tab.texts(css("#cover li")) == plan
  expect plan[5].starts_with("Bed F") and plan[5].contains("13:41")
}

test "calling off the covering is taken back with the key" {
  tab = open_season(Season(3))
  tab.click("Cover in this order")
  run_to(tab, "13:35")
  tab.click("Call off the covering")
  run_to(tab, "13:43")
  expect covered(tab) == "D" and tip(tab) == "Take back: call off the covering"

  tab.press("u")
  expect time(tab) == "13:35" and covered(tab) == "BDE"
  run_to(tab, "13:40")
  expect covered(tab) == "BCDEG"
  run_to(tab, "13:41")
  expect covered(tab) == "BCDEFG"
}

fn with_tolosa_redirected() -> BrowserTab {
  tab = open_season(with_l11_ordered(at(4, 16, minutes: 25)))
  expect activity(tab, "tolosa") == "Spreading L11"
  redirect(tab, "Tolosa", "Turn", "Turn L07")
  run_to(tab, "16:29")
  tab
}

fn moves_shown(tab: BrowserTab) -> List<Text> {
  records_shown(tab).filter(line => line.contains("Moved"))
}

test "a redirect that isn't taken back holds the move up until 16:59" {
  tab = with_tolosa_redirected()
  run_to(tab, "16:59")
  expect moves_shown(tab) == ["L11,Shade on honey,Open sun,4,16:59,Moved from F2–3 to B3–4"]
}

test "a redirected worker is back on the move, with or without reloads" {
  reloads = each(false, true)
  tab = with_tolosa_redirected()
  if reloads { tab.reload() }
  expect time(tab) == "16:29" and tip(tab) == "Take back: send Tolosa to turn L07"

  tab.click("Take back")
  expect tab.is_visible("Order taken back. It's 16:25 again.")
  if reloads { tab.reload() }
  expect time(tab) == "16:25" and activity(tab, "tolosa") == "Spreading L11"
  run_to(tab, "16:30")
  expect tab.is_visible("L11 on B3–4")
  expect moves_shown(tab) == ["L11,Shade on honey,Open sun,4,16:30,Moved from F2–3 to B3–4"]
}

fn with_move_cancelled(until: Str) -> BrowserTab {
  tab = open_season(with_l11_ordered(at(4, 16, minutes: 18)))
  tab.click("L11 on F2–3")
  tab.click("Cancel the move")
  run_to(tab, until)
  tab
}

test "a cancelled move is back on order after 30 minutes" {
  tab = with_move_cancelled("16:48")
  expect tab.count(css(".held")) == 0 and tip(tab) == "Take back: cancel the move of L11"
  tab.click("Take back")
  expect time(tab) == "16:18" and activity(tab, "tolosa") == "Carrying L11, 14 m"
  expect tab.attribute(css(".held"), "aria-label") == "B3–4 is held for L11"
}

test "after 31 minutes a cancelling is too old to take back" {
  tab = with_move_cancelled("16:49")
  expect_refusal(tab, "Too old to take back: it's been over 30 minutes.")
  expect tab.count(css(".held")) == 0
}

test "another press is for the order before" {
  tab = open_season(with_l11_ordered(at(4, 16, minutes: 10)))
  redirect(tab, "Almaz", "Measure", "Measure L11")
  run_to(tab, "16:20")
  expect tip(tab) == "Take back: send Almaz to measure L11"
  tab.click("Take back")
  expect time(tab) == "16:10" and activity(tab, "tolosa") == "Gathering L11"
  expect tip(tab) == "Take back: move L11 to B3–4"

  tab.click("Take back")
  expect time(tab) == "15:59" and tab.count(css(".held")) == 0
  expect tab.texts(css("#worth-moving button")).has("Move L11 to B3–4")
  tab.click("L11 on F2–3")
  tab.click("Move L11")
  tab.type("New place", "B1–2")
  tab.click("Move L11 to B1–2")
  run_to(tab, "16:31")
  expect moves_shown(tab) == ["L11,Shade on honey,Open sun,4,16:31,Moved from F2–3 to B1–2"]
}

test "a clearing can't be taken back" {
  tab = open_season(with_l11_shaded(3, at(4, 15, minutes: 59)))
  tab.click("Clear L03 for storage")
  expect_refusal(tab, "A clearing can't be taken back.")
  expect records_shown(tab).has("L03,Depth of parchment,2 cm deep,4,15:59,Cleared for storage")
}

test "a spreading can't be taken back" {
  tab = open_season(with_l11_shaded(3, at(4, 10)))
  expect_refusal(tab, "A spreading can't be taken back.")
  expect tab.is_visible("L12 on G1–2")
}

test "a turning that came of the order is undone" {
  var season = with_bed_b_free()
  heed_clouds_until(edit season, at(4, 16, minutes: 5))
  tab = open_season(season)
  tab.click("L05 on E1–2")
  expect tab.texts(css("#turning-due")) == ["Its next turning is in 35 min of work."]
  redirect(tab, "Almaz", "Turn", "Turn L05")
  run_to(tab, "16:22")
  expect tab.texts(css("#turning-due")) == ["Its next turning is in 1 h 58 min of work."]

  tab.click("Take back")
  expect time(tab) == "16:05"
    and tab.texts(css(".activity")).all(it => it == "Waiting at the store")
  expect tab.texts(css("#turning-due")) == ["Its next turning is in 35 min of work."]
}

test "a lot that was measured dry since the order is not yet dry again, and the advice is back" {
  orders: List<(Int, Order)> = [
    (at(4, 10), :move(lot(4), place("A1"))),
    (at(4, 12, minutes: 40), :send(:chaltu, :turn(lot(7)))),
  ]
  tab = open_trial(heeding_clouds(3, at(4, 12, minutes: 50), orders: orders), :washed_depth)
  expect tab.texts(css("#trial .arms li"))[0] == "L03 2 cm deep dry in 3.1 days"
  expect tab.count(css("#worth-moving")) == 0

  tab.press("u")
  expect time(tab) == "12:40"
    and tab.texts(css("#trial .arms li"))[0] == "L03 2 cm deep not yet dry"
  expect tab.texts(css("#worth-moving button")) == ["Move L04 to B4"]
}

test "taking back pauses a running clock, and a refusal doesn't" {
  tab = open_season(Season(3))
  tab.click("Run")
  tab.press("u")
  expect tab.is_visible("Pause")
  tab.press("c")
  ordered_at = time(tab)
  wait(2s)
  expect time(tab) != ordered_at
  tab.press("u")
  wait(2s)
  expect time(tab) == ordered_at and tab.is_visible("Run")
}

test "a wetting stays on the record, and so the order before it stays too" {
  tab = open_season(Season(3))
  redirect(tab, "Almaz", "Turn", "Turn L07")
  run_to(tab, "13:46")
  records = records_shown(tab)
  expect_refusal(tab, "Can't take back: L01 has since been rained on.")
  expect records_shown(tab) == records and records.count(it => it.contains("Rained on")) == 8
}

test "a double click or a held key takes back one order" {
  var season = with_l11_ordered(at(4, 16, minutes: 10))
  expect season.give(:cancel_move(lot(11)))
  tab = open_season(season)
  if each(true, false) {
    tab.double_click("Take back")
  } else {
    tab.key_down("u")
    tab.key_repeat("u")
  }

  expect time(tab) == "16:10" and tip(tab) == "Take back: move L11 to B3–4"
}

test "a tip doesn't go on offering an order that has become too old" {
  tab = with_move_cancelled("16:44")
  tab.click("Slow")
  tab.hover("Take back")
  wait(1s)
  expect tab.texts(css("[role=tooltip]")) == ["Take back: cancel the move of L11"]
  wait(2s)
  expect not tab.is_visible("Take back: cancel the move of L11")
  tab.hover(css("#time"))
  tab.hover("Take back")
  wait(1s)
  expect tab.texts(css("[role=tooltip]")) == ["Too old to take back: it's been over 30 minutes."]
}

test "the help explains it, and the key doesn't act behind the help" {
  tab = open_season(with_l11_ordered(at(4, 16, minutes: 10)))
  tab.click("How it works")
  expect tab.is_visible("Taking an order back") and tab.is_visible("Take back your latest order")
  tab.press("u")
  tab.click("Back to the beds")
  expect time(tab) == "16:10"
}

test "on a phone it's beside Skip ahead, with its tip written out" {
  season = with_l11_ordered(at(4, 16, minutes: 10))
  tab = open_season(season, size: (each(320, 390), 740), pointer: :finger)
  expect tab.bounding_box("Take back").y == tab.bounding_box("Skip ahead").y
  expect not tab.overflows_horizontally(css("html"))
  expect tab.is_visible("Take back: move L11 to B3–4")
  tab.tap("Take back")
  expect time(tab) == "15:59" and tab.is_visible("Order taken back. It's 15:59 again.")
  expect tab.is_visible("A clearing can't be taken back.")
}
