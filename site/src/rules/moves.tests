// How the crew goes about moving a lot.
import json
import ../helpers/seasons {
  heed_clouds_until, lot, place, play_until, with_bed_b_free, with_l11_ordered, with_l11_shaded,
}
import ./clock { at }
import ./crew { Hand, Job }
import ./season { Order, Saved, Season }
import ./yard { Bed }

fn mover(season: Season, number: Int) -> Hand? {
  season.station.crew.worker_on(:move(lot(number)))?.hand
}

fn moved_at(season: Season, number: Int) -> List<Text> {
  season.station.register.lot(lot(number)).moves.map(move => clock.date_text(move.minute))
}

fn reloaded(season: Season) -> Season {
  Season.restore(json.decode<Saved>(json.encode(season.saved()))) else panic("it has to play back")
}

test "a worker walks to the lot, gathers it, carries it and spreads it" {
  var season = with_l11_ordered(at(4, 15, minutes: 59))
  for (minutes, activity) in [
    (4, "Off to move L11, 3 m"), (5, "Gathering L11"), (14, "Gathering L11"),
    (15, "Carrying L11, 44 m"), (19, "Carrying L11, 4 m"), (20, "Spreading L11"),
    (29, "Spreading L11"),
  ] {
    heed_clouds_until(edit season, at(4, 16, minutes: minutes))
    expect season.station.crew.worker(:tolosa).activity() == activity
    expect season.station.register.lot(lot(11)).plot() == place("F2–3")
  }

  events = season.advance(1)
  expect events.map(it => it.sentence()) == ["L11 was moved from F2–3 to B3–4."]
  expect not events[0].needs_attention()
  expect season.station.register.lot(lot(11)).plot() == place("B3–4")
  expect season.station.register.lot(lot(11)).minutes_to_turning() == 120
}

test "rain interrupts a move and falls on the lot's old bed, and a reload changes none of it" {
  reload_at = each(at(5, 14, minutes: 50), at(5, 15, minutes: 45), 0)
  var season = with_bed_b_free()
  heed_clouds_until(edit season, at(5, 14), except_day: 5)
  expect season.give(:move(lot(11), place("B3–4")))
  while season.station.now < at(5, 15, minutes: 54) {
    expect season.station.register.held.get(lot(11)) == place("B3–4")
    _ = season.advance(1)
    if season.station.now == reload_at { season = reloaded(season) }

    time = clock.time_text(season.station.now)
    expect season.station.covered.has(:f) == ("14:40" <= time < "15:29")
    expect (mover(season, 11) == Hand.chaltu) == (time < "14:22")
    expect (mover(season, 11) == Hand.tolosa) == ("15:29" < time < "15:54")
  }

  expect moved_at(season, 11) == ["Day 5, 15:54"]
  wettings = season.station.register.lot(lot(11)).wettings()
  expect wettings.map(it => (it.from, it.minutes)) == [(at(5, 14, minutes: 22), 18)]
}

test "a worker who's sent to measure takes over from the mover, and the crew waits for the reading" {
  var season = with_l11_ordered(at(4, 15, minutes: 59))
  heed_clouds_until(edit season, at(4, 16, minutes: 10))
  expect season.give(:send(:almaz, :measure(lot(11))))
  while season.station.register.lot(lot(11)).readings.is_empty() {
    expect mover(season, 11) is none
    _ = season.advance(1)
  }

  expect season.station.now == at(4, 16, minutes: 31)
  expect season.station.register.lot(lot(11)).readings[0].tenths == 415
  _ = season.advance(1)
  expect mover(season, 11) == Hand.almaz
  play_until(edit season, it => it.station.covered.has(:b))
  expect moved_at(season, 11) == ["Day 4, 16:56"] and season.station.now == at(4, 17, minutes: 33)
}

test "a worker who's sent to move a lot takes over from both its turner and its measurer" {
  var season = with_l11_ordered(at(4, 15, minutes: 59))
  expect season.give(:send(:almaz, :turn(lot(11))))
    and season.give(:send(:tolosa, :measure(lot(11))))
  expect season.give(:send(:chaltu, :move(lot(11))))
  expect season.station.crew.workers.map(it => it.job()) == [none, none, Job.move(lot(11))]
}

test "a move that's interrupted in its last minute stays on order, and starts from the beginning" {
  var season = with_l11_ordered(at(4, 15, minutes: 59))
  heed_clouds_until(edit season, at(4, 16, minutes: 29))
  orders = each(
    [Order.send(:tolosa, :turn(lot(1))), :send(:tolosa, :move(lot(11)))],
    [Order.send(:almaz, :move(lot(11))), :send(:tolosa, :move(lot(11)))],
    [Order.cover_all, :uncover_all],
    [Order.cancel_move(lot(11)), :move(lot(11), place("B3–4"))],
  )
  for order in orders { expect season.give(order) }
  expect season.give(:send(:tolosa, :move(lot(11))))

  // He's 44 m from the lot, so it takes 5 + 10 + 5 + 10 minutes.
  heed_clouds_until(edit season, at(4, 17))
  expect moved_at(season, 11) == ["Day 4, 16:59"]
}

test "sending the mover to the same move loses no work" {
  var season = with_l11_ordered(at(4, 15, minutes: 59))
  heed_clouds_until(edit season, at(4, 16, minutes: each(10, 17, 25)))
  expect season.give(:send(:tolosa, :move(lot(11))))
  heed_clouds_until(edit season, at(4, 17))
  expect moved_at(season, 11) == ["Day 4, 16:30"]
}

test "nobody starts a move until the sheets are off both beds" {
  var season = with_l11_shaded(1, at(4, 13, minutes: 29))
  expect season.station.sky() == :raining and season.give(:clear(lot(3)))
  expect season.give(:move(lot(11), place("B3–4")))
  while season.station.covered.has(:b) or season.station.covered.has(:f) {
    expect not season.give(:send(:almaz, :move(lot(11))))
    _ = season.advance(1)
    expect mover(season, 11) is none
  }

  expect season.station.now == at(4, 13, minutes: 52)
  heed_clouds_until(edit season, at(4, 15))
  expect moved_at(season, 11) == ["Day 4, 14:17"]
}

test "at night a move waits for the morning, unless she sends someone" {
  var season = with_bed_b_free()
  heed_clouds_until(edit season, at(4, 22))
  expect season.give(:move(lot(11), place("B3–4"))) and season.give(:send(:almaz, :uncover(:f)))
  heed_clouds_until(edit season, at(5, 2))
  expect season.station.crew.is_resting() and not season.station.covered.has(:f)
  expect season.give(:send(:almaz, :move(lot(11))))
  heed_clouds_until(edit season, at(5, 3))
  expect moved_at(season, 11).size == 1
}

fn has_turning_to_do(season: Season) -> Bool {
  season.station.register.lots.any(
    it => it.minutes_to_turning() <= 0 and season.station.chore_for(:turn(it.tag)) is not none
  )
}

test "an idle worker takes the oldest move, after uncovering and before a turning that's due" {
  (older, newer) = each((11, 9), (9, 11))
  var season = with_bed_b_free()
  expect season.give(:send(:chaltu, :cover(:d)))
  play_until(edit season, it => it.station.covered == [Bed.d] and has_turning_to_do(it))

  // A move that's ordered again goes to the back.
  for order in [
    Order.move(lot(newer), place("B1–2")), :move(lot(older), place("B3–4")),
    :cancel_move(lot(newer)), :move(lot(newer), place("B1–2")),
    :cover_all, :uncover_all, :send(:almaz, :measure(lot(6))),
  ] {
    expect season.give(order)
  }

  _ = season.advance(1)
  jobs = season.station.crew.workers.filter_map(it => it.job())
  expect Set.of(jobs) == Set.of([Job.measure(lot(6)), :uncover(:d), :move(lot(older))])
}

test "a move can be ordered until the season ends, and cancelled after that" {
  var season = with_bed_b_free()
  heed_clouds_until(edit season, at(14, 17, minutes: 59))
  expect season.give(:move(lot(11), place("B3–4")))
  _ = season.advance(1)
  expect not season.give(:move(lot(9), place("B1–2")))
  expect season.give(:cancel_move(lot(11))) and reloaded(season).station.register.held.is_empty()
}
