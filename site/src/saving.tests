import json
import test_tabs { BrowserTab, css, open_tab, wait }
import ./helpers/page {
  last_download, lines_of, open_save, open_season, records_shown, run_to, time, tip,
}
import ./helpers/seasons { first_save, lot }
import ./rules/crew { Hand }
import ./rules/season { Saved, Season }

with test_tabs

// The records that `first_save` had in the first release. If a change to the drying, the weather or
// the crew makes the two disagree, people's saved seasons won't play back either. So don't write
// the files again to get past that.
const its_records: Str = embed "fixed/records.csv"

test "a season that the first release saved still has every line of its records" {
  expect records_shown(open_save(first_save)) == lines_of(its_records)
}

// Saved before readings could expire, with L03 cleared on one that was a day old.
const cleared_late: Str = embed "fixed/cleared_late.json"

test "a season in which a lot was cleared on an old reading opens, and again once it's played on" {
  cleared = "L03,Depth of parchment,2 cm deep,6,15:00,Cleared for storage"
  saved = json.decode<Saved>(cleared_late)
  expect Season.restore(saved)?.saved() == saved
  expect Season.restore(Saved { ..saved, records: none })?.saved() == saved

  tab = open_save(cleared_late)
  expect records_shown(tab).has(cleared)
  tab.click("Skip ahead")
  (later, records) = (time(tab), records_shown(tab))
  expect later != "15:00" and records.has(cleared)
  tab.reload()
  expect time(tab) == later and records_shown(tab) == records
}

const refusal = "Your saved season can't be continued"

// The fixed save, as it's written now that saves have their records.
fn with_records() -> Saved {
  (Season.restore(json.decode<Saved>(first_save)) else panic("it has to play back")).saved()
}

test "a save that plays back differently is kept, and its records can still be downloaded" {
  // With another seed the orders fail. With none, they work but give other records.
  saved = each(Saved { ..with_records(), seed: 3 }, Saved { ..with_records(), orders: [] })
  tab = open_save(json.encode(saved))
  expect tab.is_visible(refusal) and tab.count(css("#time")) == 0
  tab.click("Download its records")
  expect last_download(tab) == lines_of(its_records)

  tab.press("p")
  tab.click("Start a new season")
  tab.click("Cancel")
  wait(5s)
  tab.reload()
  expect tab.is_visible(refusal) and tab.stored(:local, "season") == json.encode(saved)
}

test "a damaged save is kept until a new season is asked for and confirmed" {
  text = each("nonsense", `{"seed":1,"now":9,"orders":[{"minute":0,"order":"cover_all"}]}`)
  tab = open_save(text)
  expect tab.is_visible(refusal) and not tab.is_visible("Download its records")
  tab.click("Download the save")
  expect last_download(tab) == [text]

  tab.click("Start a new season")
  expect tab.stored(:local, "season") == text
  tab.click("Start over")
  expect time(tab) == "13:20"
  tab.reload()
  expect time(tab) == "13:20" and not tab.is_visible(refusal)
}

test "catching up with another tab's save doesn't overwrite one that can't be played" {
  tab = open_tab("/")
  tab.click("Run")
  text = json.encode(Saved { ..with_records(), seed: 3 })
  tab.store(:local, "season", text)
  tab.click("Continue here")
  wait(5s)
  expect tab.is_visible(refusal) and tab.stored(:local, "season") == text
}

test "no key in a tab that has fallen behind erases the other tab's wettings" {
  first = open_tab("/")
  first.click("Run")
  second = open_tab("/")
  second.click("Skip ahead")
  second.click("Take the chance")
  wait(1s)
  saved = second.stored(:local, "season")
  for key in ["c", "n", "?", "p"] { first.press(key) }
  wait(2s)
  expect second.stored(:local, "season") == saved
}

test "a reload in the middle of a shower undoes no minute of it" {
  tab = open_tab("/")
  tab.set_frame_rate(10)
  tab.click("Fast")
  while time(tab) < "13:50" { wait(100ms) }
  before = records_shown(tab)
  expect before.count(line => line.contains("Rained on")) == 8
  tab.reload()
  expect records_shown(tab) == before
}

test "when storage is full the season goes on, and a new one can be started" {
  tab = open_save(first_save)
  tab.set_storage_full(true)
  tab.click("Start a new season")
  tab.click("Start over")
  tab.click("Cover in this order")
  tab.click("Skip ahead")
  expect time(tab) == "15:45"
}

test "a season that's open isn't lost when its save is removed from the browser" {
  tab = open_save(first_save)
  tab.store(:local, "season", none)
  if tab.is_visible("Continue here") { tab.click("Continue here") }
  expect records_shown(tab) == lines_of(its_records)
  tab.reload()
  expect records_shown(tab) == lines_of(its_records)
}

test "a tab that has fallen behind keeps its own season if the other's save is removed" {
  tab = open_save(first_save)
  tab.store(:local, "season", json.encode(Season(1).saved()))
  tab.store(:local, "season", none)
  expect tab.stored(:local, "season") is none
  tab.click("Continue here")
  tab.reload()
  expect records_shown(tab) == lines_of(its_records)
}

// Almaz was sent off at 13:20 and Tolosa at 13:25, and it's now 13:30.
fn with_two_slips() -> BrowserTab {
  var season = Season(3)
  for hand in [Hand.almaz, :tolosa] {
    expect season.give(:send(hand, :turn(lot(7))))
    _ = season.advance(5)
  }

  open_season(season)
}

test "a tab that has fallen behind doesn't bring back an order that another has taken back" {
  first = with_two_slips()
  first.click("Skip ahead")
  second = open_tab("/")
  second.press("u")
  wait(1s)
  saved = second.stored(:local, "season")
  expect first.is_visible("This season has moved on in another tab")
  for key in ["u", "c", "n", "?", "p"] { first.press(key) }
  first.hide()
  first.show()
  wait(2s)
  expect second.stored(:local, "season") == saved

  first.click("Continue here")
  first.click("Take the chance")
  expect time(first) == "13:25" and tip(first) == "Take back: send Almaz to turn L07"
}

test "a reload while the clock is running leaves her both orders to take back" {
  tab = with_two_slips()
  tab.click("Run")
  wait(500ms)
  for minute in ["13:25", "13:20"] {
    tab.reload()
    tab.press("u")
    expect time(tab) == minute
  }

  tab.reload()
  expect time(tab) == "13:20" and tip(tab) == "There's no order to take back."
}

test "an order can be taken back when storage is full" {
  tab = with_two_slips()
  tab.set_storage_full(true)
  tab.press("u")
  expect time(tab) == "13:25"
  tab.set_storage_full(false)
  run_to(tab, "13:27")
  tab.reload()
  expect time(tab) == "13:27" and tip(tab) == "Take back: send Almaz to turn L07"
}

test "taking an order back keeps a lot that was cleared on an old reading" {
  var season = Season.restore(json.decode<Saved>(cleared_late)) else panic("it has to play back")
  before = season.saved()
  expect season.give(:cover_all)
  tab = open_season(season)
  tab.press("u")
  tab.reload()
  expect tab.stored(:local, "season") == json.encode(before)
  expect tip(tab) == "A clearing can't be taken back."
}
