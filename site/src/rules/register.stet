// The register of lots, which keeps the station's three rules. Other files can read it, and can
// change it only through the methods here, each of which has to keep the claims on its type.
import ./lot { Lot, Move, Spread, Stage, is_turning_missed }
import ./moisture { Reading }
import ./transcript { Transcript }
import ./trials { Tag, lot_count }
import ./yard { Bed, Plot }

pub type Register {
  pub readonly lots: List<Lot>,
  // The place that's held for each lot with a move on order, from the oldest order.
  pub readonly held: Map<Tag, Plot> = Map(),
}
  // No lot is ever lost, duplicated or given another's tag.
  claim @lots.size == lot_count
  claim every i, lot in @lots { lot.tag.index() == i }
  // Two lots never share a bed section.
  claim every i, one in @lots {
    every j, other in @lots { i == j or are_apart(one.plot(), other.plot()) }
  }
  // A section that's held for one lot has no other on it, and is held for no other.
  claim every tag, place in @held {
    every lot in @lots { lot.tag == tag or are_apart(lot.plot(), place) }
  }
  claim every tag, place in @held {
    every other, others_place in @held { other == tag or are_apart(others_place, place) }
  }
  // Only a drying lot has a move on order, and no move changes its depth or its shade net.
  claim every tag, place in @held { is_like_place(@lots[tag.index()].plot(), place) }
  claim every lot in @lots {
    every move in lot.moves {
      lot.spread() is some(spread)
        and move.to.size == spread.plot.size
        and move.to.bed.has_net == spread.plot.bed.has_net
    }
  }
  // A record holds only readings of its own lot, and each of them once, in the order of time.
  claim every lot in @lots {
    every reading in lot.readings { reading.tag == lot.tag }
  }
  claim every lot in @lots {
    every i in 1..lot.readings.size { lot.readings[i - 1].minute < lot.readings[i].minute }
  }
  // However long a lot is left alone, its record is never more than an hour behind its neglect.
  claim every lot in @lots {
    0 <= lot.minutes_unturned < (lot.missed_turns.size + 1) * lot.tag.protocol().turn_every + 60
  }
  // Whatever is in the store has two readings in range, and hasn't been rained on since.
  claim every lot in @lots {
    if lot.stage is :stored(_, _) { has_storage_readings(lot) }
  }
  // Nothing is ever taken off a record, and a stored lot's record is closed.
  claim every method {
    every i, lot in old @lots { record_goes_forward(lot, @lots[i]) }
  }
  // A lot's place changes only as it's spread, moved or cleared.
  claim every method except [spread, finish_move, clear] {
    every i, lot in old @lots {
      @lots[i].plot() == lot.plot() and @lots[i].spread() == lot.spread()
    }
  }
  // Sections stay held until their move is finished or cancelled, or their lot is cleared.
  claim every method except [finish_move, cancel_move, clear] {
    every tag, place in old @held { @held.get(tag) == place }
  }
  claim every method except [order_move, finish_move, cancel_move, clear] {
    identical(@held, old @held)
  }
  // Each part of a record is written by the methods that are meant for it, and by no other.
  claim every method except [finish_move] {
    every i, lot in old @lots { @lots[i].moves == lot.moves }
  }
  claim every method except [note_reading] {
    every i, lot in old @lots { @lots[i].readings == lot.readings }
  }
  claim every method except [note_rain] {
    every i, lot in old @lots { @lots[i].wet_minutes == lot.wet_minutes }
  }
  claim every method except [note_working_minute] {
    every i, lot in old @lots { @lots[i].missed_turns == lot.missed_turns }
  }
  claim every method except [note_working_minute, note_turning] {
    every i, lot in old @lots { @lots[i].minutes_unturned == lot.minutes_unturned }
  }

spec fn are_apart(one: Plot?, other: Plot?) -> Bool {
  a = one else return true
  b = other else return true
  a.bed != b.bed or a.first + a.size <= b.first or b.first + b.size <= a.first
}

spec fn is_like_place(present: Plot?, place: Plot) -> Bool {
  plot = present else return false
  place != plot and place.size == plot.size and place.bed.has_net == plot.bed.has_net
}

// The lot's latest two readings are those that storage needs, however old they are.
pub spec fn has_storage_readings(lot: Lot) -> Bool {
  [.., first, second] = lot.readings else return false
  first.minute < second.minute
    and is_storage_reading(first, lot)
    and is_storage_reading(second, lot)
}

spec fn is_storage_reading(reading: Reading, lot: Lot) -> Bool {
  reading.tag == lot.tag
    and 100 <= reading.tenths <= 120
    and every wet in lot.wet_minutes { wet < reading.minute }
}

// As time goes forward, a record is only added to, and a stored lot's doesn't change.
pub spec fn record_goes_forward(earlier: Lot, later: Lot) -> Bool {
  later.tag == earlier.tag
    and progress(earlier.stage) <= progress(later.stage)
    and (earlier.stage is not :stored(_, _) or later == earlier)
    and (earlier.spread() is none or later.spread() == earlier.spread())
    and begins_with(later.moves, earlier.moves)
    and begins_with(later.wet_minutes, earlier.wet_minutes)
    and begins_with(later.missed_turns, earlier.missed_turns)
    and begins_with(later.readings, earlier.readings)
}

// Nothing has been written on the record or taken off it, and its turning clock hasn't moved.
pub spec fn has_same_entries(one: Lot, other: Lot) -> Bool {
  other.moves == one.moves
    and other.readings == one.readings
    and other.wet_minutes == one.wet_minutes
    and other.missed_turns == one.missed_turns
    and other.minutes_unturned == one.minutes_unturned
}

// A turning is missed when it's an hour late, and again after each further interval.
pub spec fn misses_next_minute(lot: Lot) -> Bool {
  past_first_miss = lot.minutes_unturned + 1 - (lot.tag.protocol().turn_every + 60)
  past_first_miss >= 0 and past_first_miss % lot.tag.protocol().turn_every == 0
}

spec fn progress(stage: Stage) -> Int {
  match stage {
    :unpicked => 0
    :in_sacks => 1
    :drying(_) => 2
    :stored(_, _) => 3
  }
}

spec fn begins_with<T: Equal>(whole: [T], start: [T]) -> Bool {
  start.size <= whole.size and every i in 0..start.size { whole[i] == start[i] }
}

pub type Refusal =
  | not_waiting
  | sections_taken
  | not_on_a_bed
  | needs_readings
  | cannot_move
  | no_move

pub fn Register.new() -> Register {
  Register { lots: List.filled_by(lot_count, index => Lot { tag: Tag.from_index(index) }) }
}

pub fn Register.lot(self, tag: Tag) -> read Lot {
  claim result.tag == tag

  @lots[tag.index()]
}

pub fn Register.transcripts(self) -> List<Transcript> { @lots.map(transcript.of) }

pub fn Register.is_free(self, plot: Plot) -> Bool {
  spec is_empty = every lot in @lots {
    lot.plot() is not some(taken) or every section in 0..4 {
      not (plot.has(plot.bed, section) and taken.has(plot.bed, section))
    }
  }

  claim result == (is_empty and every _, place in @held { are_apart(place, plot) })

  not @lots.any(lot => lot.plot() is some(taken) and taken.overlaps(plot)) and not @is_held(plot)
}

fn Register.is_held(self, plot: Plot) -> Bool { @held.any((_, place) => place.overlaps(plot)) }

// Whether the lot can be ordered to this place, which may take in some of its own sections.
pub fn Register.can_move(self, tag: Tag, to: Plot) -> Bool {
  claim result
    == (is_like_place(@lot(tag).plot(), to)
      and (every lot in @lots { lot.tag == tag or are_apart(lot.plot(), to) })
      and (every other, place in @held { other != tag and are_apart(place, to) }))

  from = @lot(tag).plot() else return false
  if to == from or to.size != from.size or to.bed.has_net != from.bed.has_net { return false }
  if @held.has(tag) or @is_held(to) { return false }
  not @lots.any(lot => lot.tag != tag and lot.plot() is some(taken) and taken.overlaps(to))
}

pub fn Register.is_in_use(self, bed: Bed) -> Bool { @lots.any(lot => lot.plot()?.bed == bed) }

pub fn Register.tags_on(self, bed: Bed) -> List<Tag> {
  @lots.filter_map(lot => if lot.plot()?.bed == bed { some(lot.tag) } else { none })
}

pub fn Register.receive(edit self, tag: Tag) {
  if @lot(tag).stage is :unpicked { @lots[tag.index()].stage = :in_sacks }
}

pub fn Register.spread(edit self, tag: Tag, plot: Plot, minute: Int) {
  claim succeeds == old (@lot(tag).stage is :in_sacks and @is_free(plot))
  claim if fails { identical(self, old self) } else { @lot(tag).plot() == plot }
  claim every i, was in old @lots { was.tag == tag or @lots[i] == was }

  if @lot(tag).stage is not :in_sacks { fail Refusal.not_waiting }
  if not @is_free(plot) { fail Refusal.sections_taken }
  @lots[tag.index()].stage = :drying(Spread { plot, minute })
}

pub fn Register.order_move(edit self, tag: Tag, to: Plot) {
  claim succeeds == old @can_move(tag, to)
  claim if fails { identical(self, old self) } else { @held.get(tag) == to }
  claim identical(@lots, old @lots)

  if not @can_move(tag, to) { fail Refusal.cannot_move }
  @held[tag] = to
}

pub fn Register.cancel_move(edit self, tag: Tag) {
  claim succeeds == (old @held).has(tag)
  claim if fails { identical(self, old self) } else { not @held.has(tag) }
  claim every other: Tag { other == tag or @held.get(other) == (old @held).get(other) }
  claim identical(@lots, old @lots)

  if not @held.has(tag) { fail Refusal.no_move }
  @held.retain((other, _) => other != tag)
}

// Puts the lot in the place that's held for it, which frees the sections that it leaves.
pub fn Register.finish_move(edit self, tag: Tag, minute: Int) -> Move? {
  claim (result is not none) == (old @held).has(tag) and not @held.has(tag)
  claim if result is some(move) {
    move.from == old @lot(tag).plot() and move.to == (old @held).get(tag) and move.minute == minute
  }

  claim every other: Tag { other == tag or @held.get(other) == (old @held).get(other) }
  claim every i, was in old @lots {
    moves = if was.tag == tag and result is some(move) { was.moves + [move] } else { was.moves }
    @lots[i].moves == moves and @lots[i].stage == was.stage
  }

  move = Move { from: try @lot(tag).plot(), to: try @held.get(tag), minute }
  @held.retain((other, _) => other != tag)
  @lots[tag.index()].moves.push(move)
  move
}

// Clears a lot for storage, which frees its sections and any that are held for it. How old its
// readings may be is left to Season.give, since a saved season may have a clearing from before they
// could expire.
pub fn Register.clear(edit self, tag: Tag, minute: Int) {
  claim succeeds == old (@lot(tag).stage is :drying(_) and has_storage_readings(@lot(tag)))
  claim if fails { identical(self, old self) } else { @lot(tag).stage is :stored(_, _) }
  claim every other: Tag { other == tag or @held.get(other) == (old @held).get(other) }
  claim every i, was in old @lots { was.tag == tag or @lots[i] == was }

  :drying(spread) = copy @lot(tag).stage else fail Refusal.not_on_a_bed
  if not @lot(tag).awaits_storage() { fail Refusal.needs_readings }
  @held.retain((other, _) => other != tag)
  @lots[tag.index()].stage = :stored(spread, minute)
}

// A reading goes on the record of the lot that it was taken from, unless that has one as late.
pub fn Register.note_reading(edit self, reading: Reading) {
  claim every i, was in old @lots {
    is_news = was.tag == reading.tag
      and was.stage is :drying(_)
      and (was.readings.last() is not some(last) or last.minute < reading.minute)
    @lots[i].readings == if is_news { was.readings + [reading] } else { was.readings }
  }

  edit record = @lots[reading.tag.index()]
  if record.readings.last() is some(last) and last.minute >= reading.minute { return }
  if record.stage is :drying(_) { record.readings.push(reading) }
}

pub fn Register.note_turning(edit self, tag: Tag) {
  claim every i, was in old @lots {
    is_turned = was.tag == tag and was.stage is :drying(_)
    @lots[i].minutes_unturned == if is_turned { 0 } else { was.minutes_unturned }
  }

  if @lot(tag).stage is :drying(_) { @lots[tag.index()].minutes_unturned = 0 }
}

// Records a minute of rain against every lot that's out in it, and against no other.
pub fn Register.note_rain(edit self, minute: Int, covered: [Bed]) {
  claim every i, was in old @lots {
    is_exposed = was.plot() is some(plot) and not covered.has(plot.bed)
    @lots[i].wet_minutes == if is_exposed { was.wet_minutes + [minute] } else { was.wet_minutes }
  }

  for edit lot in @lots {
    if lot.plot() is some(plot) and not covered.has(plot.bed) { lot.wet_minutes.push(minute) }
  }
}

// Counts a minute of working time against every drying lot, and records the turnings now missed.
pub fn Register.note_working_minute(edit self, minute: Int) {
  claim every i, was in old @lots {
    @lots[i].minutes_unturned == was.minutes_unturned + if was.stage is :drying(_) { 1 } else { 0 }
  }

  claim every i, was in old @lots {
    is_missed = was.stage is :drying(_) and misses_next_minute(was)
    @lots[i].missed_turns == if is_missed { was.missed_turns + [minute] } else { was.missed_turns }
  }

  // A lot is never blamed before it's an hour overdue.
  claim every i, was in old @lots {
    if was.minutes_unturned + 1 < was.tag.protocol().turn_every + 60 {
      @lots[i].missed_turns == was.missed_turns
    }
  }

  for edit lot in @lots {
    if lot.stage is not :drying(_) { continue }
    lot.minutes_unturned += 1
    if is_turning_missed(lot.minutes_unturned, lot.tag.protocol().turn_every) {
      lot.missed_turns.push(minute)
    }
  }
}
