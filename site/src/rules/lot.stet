// One lot's record. Only the register changes the records that count.
import ./clock
import ./moisture { Reading }
import ./trials { Tag }
import ./yard { Plot }

// Coffee is safe to store from 10.0% to 12.0%.
pub const driest_tenths = 100
pub const wettest_tenths = 120

// A lot can be cleared for this much working time after its latest reading.
const reading_lasts = 2 * clock.hour

// A turning is missed once it's this late.
pub const turning_grace = clock.hour

pub data Spread { plot: Plot, minute: Int }

// A finished move, dated at the end of its last minute.
pub data Move { from: Plot, to: Plot, minute: Int }

pub type Stage = unpicked | in_sacks | drying(Spread) | stored(spread: Spread, minute: Int)

pub data Lot {
  tag: Tag,
  stage: Stage = :unpicked,
  moves: List<Move> = [],
  readings: List<Reading> = [],
  // Each minute in which rain fell on the lot, and each at which a turning was missed.
  wet_minutes: List<Int> = [],
  missed_turns: List<Int> = [],
  // This counts working time only, since nobody turns coffee at night.
  minutes_unturned: Int = 0,
}

// The sections that the lot takes up now.
pub fn Lot.plot(self) -> Plot? {
  if @stage is :drying(_) { @last_plot() } else { none }
}

// Where the lot is, or where it was when it was stored.
pub fn Lot.last_plot(self) -> Plot? {
  spread = try @spread()
  @moves.last()?.to else spread.plot
}

// Where and when the lot was spread, even if it has been moved or stored since.
pub fn Lot.spread(self) -> Spread? {
  match @stage {
    :drying(spread) | :stored(spread, _) => spread
    :unpicked | :in_sacks => none
  }
}

pub fn Lot.treatment(self) -> Text { @tag.treatment(@spread()?.plot) }

pub fn is_in_range(tenths: Int) -> Bool { driest_tenths <= tenths <= wettest_tenths }

// A lot is measured dry at its first reading of 12.0% or less, which fixes its result for good.
// Whether it can be stored is another matter, for which see `good_readings`.
pub fn Lot.measured_dry_at(self) -> Int? {
  claim (result is none) == @readings.all(reading => reading.tenths > 120)
  claim if result is some(minute) {
    any i, reading in @readings {
      reading.minute == minute
        and reading.tenths <= 120
        and @readings[..i].all(it => it.tenths > 120)
    }
  }

  @readings.first_where(reading => reading.tenths <= wettest_tenths)?.minute
}

pub fn Lot.is_measured_dry(self) -> Bool { @measured_dry_at() is not none }

pub fn Lot.was_measured_dry_before(self, minute: Int) -> Bool {
  @readings.any(reading => reading.tenths <= wettest_tenths and reading.minute < minute)
}

// Whether a reading after the first `count` is out of range, when the one before it was in range.
pub fn Lot.has_failed_reading_after(self, count: Int) -> Bool {
  any i in max(1, count)..@readings.size {
    is_in_range(@readings[i - 1].tenths) and not is_in_range(@readings[i].tenths)
  }
}

// A reading stops counting toward storage if rain has fallen on the lot since.
fn Lot.counts_toward_storage(self, reading: Reading) -> Bool {
  is_in_range(reading.tenths) and @wet_minutes.all(minute => minute < reading.minute)
}

// How many of the two readings that storage needs are in hand. They have to be the latest ones.
pub fn Lot.good_readings(self) -> Int {
  taken = @readings.size
  if taken < 1 or not @counts_toward_storage(@readings[taken - 1]) { return 0 }
  if taken < 2 or not @counts_toward_storage(@readings[taken - 2]) { 1 } else { 2 }
}

// The lot is still on its bed, with both of the readings that storage needs, however old they are.
pub fn Lot.awaits_storage(self) -> Bool { @stage is :drying(_) and @good_readings() == 2 }

fn Lot.has_fresh_reading(self, now: Int) -> Bool {
  latest = @readings.last() else return false
  clock.working_minutes_until(now) - clock.working_minutes_until(latest.minute) <= reading_lasts
}

pub fn Lot.can_be_cleared(self, now: Int) -> Bool { @awaits_storage() and @has_fresh_reading(now) }

pub fn Lot.needs_fresh_reading(self, now: Int) -> Bool {
  @awaits_storage() and not @has_fresh_reading(now)
}

// This is zero or less once a turning is due.
pub fn Lot.minutes_to_turning(self) -> Int { @tag.protocol().turn_every - @minutes_unturned }

// A lot that's left alone misses one more turning for each interval of its protocol.
pub fn is_turning_missed(minutes_unturned: Int, turn_every: Int) -> Bool {
  minutes_unturned > turning_grace and (minutes_unturned - turning_grace) % turn_every == 0
}

pub data Wetting { from: Int, minutes: Int }

pub fn Lot.wettings(self) -> List<Wetting> { wettings(@wet_minutes) }

// The wet minutes, joined into unbroken spells.
pub fn wettings(wet_minutes: [Int]) -> List<Wetting> {
  claim result.sum(spell => spell.minutes) == wet_minutes.size

  var spells = List<Wetting>()
  for minute in wet_minutes {
    if spells.last() is some(last) and last.from + last.minutes == minute {
      spells[spells.size - 1].minutes += 1
    } else {
      spells.push(Wetting { from: minute, minutes: 1 })
    }
  }

  spells
}
