import ./history
import ./lot { Wetting }
import ./moisture { reading_of }

const first = Tag { trial: :variety, arm: :control }
const second = Tag { trial: :variety, arm: :treatment }
const middle_of_a = Plot { bed: :a, first: 1, size: 2 }

fn with_one_spread() -> Register {
  var register = Register()
  register.receive(first)
  register.receive(second)
  register.spread(first, middle_of_a, 0)
  register
}

fn with_readings(tenths: [Int]) -> Register {
  var register = with_one_spread()
  for minute, value in tenths {
    register.note_reading(reading_of(first, value, minute: minute))
  }

  register
}

test "a lot can go beside another, but not on top of it, and only once" {
  var register = with_one_spread()
  expect register.spread(second, Plot { bed: :a, first: 2, size: 2 }, 0) fails :sections_taken
  register.spread(second, Plot { bed: :a, first: 3, size: 1 }, 0)
  expect register.spread(second, Plot { bed: :b, first: 0, size: 1 }, 0) fails :not_waiting
}

test "storage needs the latest two readings to be from 10.0% to 12.0%" {
  accepted: List<List<Int>> = [[100, 120], [300, 119, 115]]
  refused: List<List<Int>> = [[], [110], [121, 120], [100, 99], [110, 125, 110], [110, 110, 125]]
  for tenths in accepted { expect with_readings(tenths).lot(first).can_be_cleared(9) }
  for tenths in refused {
    var register = with_readings(tenths)
    expect register.clear(first, 9) fails :needs_readings
  }
}

test "rain voids the readings before it, and stays on the record after storage" {
  var register = with_readings([115, 112])
  for minute in [5, 6, 9] { register.note_rain(minute, [Bed.b]) }
  register.note_rain(10, [Bed.a])
  register.note_reading(reading_of(first, 118, minute: 11))
  expect register.clear(first, 12) fails :needs_readings

  register.note_reading(reading_of(first, 117, minute: 13))
  register.clear(first, 14)
  expect register.lot(first).wettings()
    == [Wetting { from: 5, minutes: 2 }, Wetting { from: 9, minutes: 1 }]
  expect register.lot(second).wet_minutes.is_empty()
}

test "storing a lot frees its sections, and can't be done twice" {
  var register = with_readings([115, 112])
  register.clear(first, 9)
  register.spread(second, middle_of_a, 9)
  expect register.clear(first, 9) fails :not_on_a_bed
}

test "a neglected lot misses a turning every two hours, and turning it erases none" {
  var register = with_one_spread()
  for minute in 1..=430 { register.note_working_minute(minute) }
  register.note_turning(first)
  expect register.lot(first).missed_turns == [180, 300, 420]
  expect register.lot(first).minutes_to_turning() == 120
}

test "nothing more goes on a stored lot's record, and it can't go back on a bed" {
  var register = with_readings([115, 112])
  register.note_working_minute(8)
  register.clear(first, 9)
  stored = copy register.lot(first)

  register.receive(first)
  expect register.spread(first, middle_of_a, 10) fails :not_waiting
  register.note_rain(10, [])
  register.note_working_minute(10)
  register.note_turning(first)
  register.note_reading(reading_of(first, 300, minute: 11))
  expect register.lot(first) == stored
}

test "one reading that's noted twice is still one, and an older one isn't taken for the latest" {
  var register = with_readings([300, 115])
  register.note_reading(copy register.lot(first).readings[1])
  register.note_reading(reading_of(first, 112, minute: 0))
  expect register.lot(first).readings.map(it => it.tenths) == [300, 115]
  expect register.clear(first, 9) fails :needs_readings
}

test "a partner's readings clear only the partner" {
  var register = with_one_spread()
  register.spread(second, Plot { bed: :a, first: 3, size: 1 }, 0)
  for minute in [1, 2] {
    register.note_reading(reading_of(second, 115, minute: minute))
  }

  expect register.clear(first, 9) fails :needs_readings
  expect register.clear(second, 9) succeeds
}

const west_of_a = Plot { bed: :a, first: 0, size: 2 }
const west_of_b = Plot { bed: :b, first: 0, size: 2 }

test "a lot can be ordered to a like place, even one that overlaps its own, and to one at a time" {
  var register = with_one_spread()
  register.spread(second, Plot { bed: :a, first: 3, size: 1 }, 0)
  for place in [
    middle_of_a,
    Plot { bed: :a, first: 2, size: 2 },
    Plot { bed: :b, first: 0, size: 3 },
    Plot { bed: :g, first: 0, size: 2 },
  ] {
    expect register.order_move(first, place) fails :cannot_move
  }

  register.order_move(first, west_of_a)
  expect register.order_move(first, west_of_b) fails :cannot_move
}

test "held sections go to no other lot, until the move is cancelled" {
  var register = with_one_spread()
  overlapping = Plot { bed: :b, first: 1, size: 2 }
  register.order_move(first, west_of_b)
  expect register.spread(second, overlapping, 0) fails :sections_taken
  register.spread(second, Plot { bed: :b, first: 2, size: 2 }, 0)
  expect register.order_move(second, overlapping) fails :cannot_move

  register.cancel_move(first)
  expect register.cancel_move(first) fails :no_move
  expect register.finish_move(first, 5) is none and register.lot(first).moves.is_empty()
  expect register.order_move(second, overlapping) succeeds
}

test "a lot is in its old place, and rained on there, until its move is finished" {
  var register = with_one_spread()
  register.order_move(first, west_of_b)
  register.note_rain(1, [Bed.b])
  register.note_rain(2, [Bed.a])
  expect not register.is_free(middle_of_a) and not register.is_in_use(:b)

  expect register.finish_move(first, 3) == Move { from: middle_of_a, to: west_of_b, minute: 3 }
  register.note_rain(3, [Bed.a])
  register.note_rain(4, [Bed.b])
  expect register.is_free(middle_of_a) and register.tags_on(:b) == [first]
  expect register.lot(first).wet_minutes == [1, 3] and register.held.is_empty()
}

test "a moved lot keeps its readings and its spreading, and clearing it cancels its next move" {
  var register = with_readings([115, 112])
  register.order_move(first, west_of_b)
  _ = register.finish_move(first, 9)
  register.order_move(first, west_of_a)
  register.clear(first, 9)
  expect register.is_free(west_of_a) and register.is_free(west_of_b)
  expect register.order_move(first, west_of_a) fails :cannot_move
  expect history.lines(transcript.of(register.lot(first))).map(line => line.text) == [
    "Cleared for storage",
    "Moved from A2–3 to B1–2",
    "Measured 11.2%",
    "Measured 11.5%",
    "Spread 3 cm deep on A2–3",
  ]
}
