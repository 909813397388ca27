import test_tabs { BrowserTab, css }
import ../helpers/page { open_season }
import ../helpers/seasons { heeding_clouds, left_alone_to, left_alone_until }
import ../rules/clock
import ../rules/placing

with test_tabs

fn at_harvest() -> BrowserTab { open_season(left_alone_to(3, 15, minutes: 45)) }

test "both lots of a harvest can be spread where the card suggests" {
  tab = at_harvest()
  expect tab.texts(css("#protocol")) == [
    "L09 is 60 kg of washed coffee for “Washed or honey”. Its protocol is 3 cm deep, in open sun.",
  ]
  tab.click("Spread L09 on A3–4")
  expect tab.count(css(".sack")) == 1
  tab.click("Spread L10 on C3–4")
  expect tab.count(css("#harvest")) == 0 and tab.count(css(".free")) == 0
  expect tab.is_visible("L09 on A3–4") and tab.is_visible("L10 on C3–4")
}

test "only free sections are offered, and one with no room beside it is refused" {
  tab = at_harvest()
  expect tab.texts(css("#harvest option")).map(text => text.cut(' ').0)
    == ["A1–2", "A2–3", "A3–4", "C3–4", "F2–3", "F3–4", "G1–2", "H1–2", "H2–3", "H3–4"]
  expect tab.texts(css("#harvest option"))[5..7]
    == ["F3–4 · 3 h 33 min of tree shade", "G1–2 · under the net"]
  expect tab.count(css(".free")) == 32 - 16
  tab.click(css("[data-section=B4]"))
  expect tab.is_visible("A layer of 3 cm needs 2 free sections in a row.")
  expect tab.is_visible("Spread L09 on A3–4")
  tab.click("6 cm")
  tab.click(css("[data-section=B4]"))
  expect tab.attribute(css(".preview"), "transform") == "translate(610 66)"
  tab.click("Spread L09 on B4")
}

test "a departure from the protocol is pointed out, and isn't carried over to the next lot" {
  tab = at_harvest()
  tab.click("Choose L10")
  tab.click("2 cm")
  tab.type("Place", "H2–4 · under the net")
  expect tab.texts(css("#harvest .alert"))
    == ["The protocol asks for a layer of 3 cm.", "The protocol asks for open sun."]
  tab.click("Spread L10 on H2–4")
  expect tab.attribute(css("button", text: "3 cm"), "aria-pressed") == "true"
}

test "a double click spreads only one lot" {
  tab = at_harvest()
  tab.double_click("Spread L09 on A3–4")
  expect tab.count(css(".sack")) == 1
}

test "when no bed has room for a layer, the card says so" {
  var season = left_alone_to(4, 10)
  for tag in trials.Trial.process.tags() {
    plot = placing.suggest(season.station.register, tag, 4) else panic("two beds are empty")
    expect season.give(:spread(tag, plot))
  }

  tab = open_season(season)
  tab.click("1.5 cm")
  expect tab.has_text(css("#harvest"), "No bed has room for this layer.")
  expect tab.count(css("#harvest .primary")) == 0 and tab.count(css(".preview")) == 0
}

test "a half-made choice isn't carried into a new season" {
  tab = at_harvest()
  tab.click("6 cm")
  tab.click("More")
  tab.click("New season…")
  tab.click("Start over")
  tab.click("Cover in this order")
  tab.click("Skip ahead")
  expect tab.is_visible("Spread L09 on A3–4")
}

test "spreading on an open bed in the rain is warned of, and on a covered one it isn't" {
  tab = open_season(
    left_alone_until(
      it => clock.day_of(it.station.now) > 3
        and it.station.sky() == :raining
        and it.station.covered.has(:c)
    )
  )
  tab.type("Place", "A1–2")
  expect tab.is_visible("It's raining on this bed.")
  tab.type("Place", "C3–4")
  expect not tab.is_visible("It's raining on this bed.")
}

test "a depth that would spoil the comparison with the partner is pointed out" {
  tab = at_harvest()
  tab.click("6 cm")
  tab.click(css("#harvest .primary"))
  expect tab.texts(css("#harvest .alert"))
    == ["L09 is 6 cm deep, so this depth would spoil the comparison."]
  tab.click("6 cm")
  expect tab.texts(css("#harvest .alert")) == ["The protocol asks for a layer of 3 cm."]
}

test "neither Skip ahead nor the card warns of a late start" {
  tab = open_season(heeding_clouds(3, clock.at(3, 15, minutes: 45)))
  tab.click("Spread L09 on A3–4")
  tab.click("Skip ahead")
  expect tab.texts(css("#time, #day")) == ["10:00", "Day 4 of 14"]
  expect tab.count(css("#harvest .alert")) == 0
  tab.click("Spread L10 on C3–4")
  expect tab.texts(css("#standings li"))[4] == "Washed or honey Confounded by a late start Spoiled"
}
