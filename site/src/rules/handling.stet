// How a lot has been handled, and how much of that counts toward its trial. The three rules for
// when counting stops are all here: for a turning, for a minute on the bed, and for a mishap.
import ./lot { Lot }
import ./weather { Sky }

// How a lot spent a minute. By day, an open lot has some share of its sections in tree shade.
pub type Exposure = open_by_day(shade: F64) | covered_by_day | open_at_night

// Minutes of a lot's handling. Those by which it was turned early add up to extra turnings.
pub data Tally {
  under_trees: F64 = 0.0,
  under_sheets: Int = 0,
  open_at_night: Int = 0,
  turned_early: Int = 0,
}

pub fn Tally.add(edit self, exposure: Exposure) {
  match exposure {
    :open_by_day(shade) => @under_trees += shade
    :covered_by_day => @under_sheets += 1
    :open_at_night => @open_at_night += 1
  }
}

// All that a lot is compared with its partner by.
pub data Handling { lot: Lot, tally: Tally = Tally {} }

// A turning counts until the lot is measured dry, wherever its partner is. It still counts if that
// reading is noted just ahead of it, in the same minute.
pub fn is_turning_counted(record: Lot, now: Int) -> Bool { not record.was_measured_dry_before(now) }

// Shade, sheets and nights count from when both lots are spread, until the lot is measured dry.
pub fn is_exposure_counted(
  record: Lot,
  partner: Lot,
  exposure: Exposure,
  sky: Sky,
  should_be_covered: Bool,
) -> Bool {
  if record.is_measured_dry() { return false }
  if not partner.is_measured_dry() { return partner.plot() is not none }

  // With its partner measured dry, a lot has nothing to be matched against but the routine. So all
  // that counts then is where the technician's orders depart from that. Only they can say that
  // a bed should be covered on a clear day, or that it shouldn't at night.
  match exposure {
    :open_by_day(_) => false
    :covered_by_day => sky == :clear and should_be_covered
    :open_at_night => not should_be_covered
  }
}

// Rain and missed turnings count until the lot is measured dry. Later ones stay on its record, so
// they're left out of this copy.
pub fn without_later_mishaps(take handling: Handling) -> Handling {
  dry_at = handling.lot.measured_dry_at() else return handling
  handling.lot.wet_minutes.retain(minute => minute < dry_at)
  handling.lot.missed_turns.retain(minute => minute < dry_at)
  handling
}
