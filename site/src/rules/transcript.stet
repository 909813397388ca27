// A lot's record written out as plain figures, to be saved or printed. Anyone can write one, so
// nothing is ever read back from it onto the register.
import ./lot { Lot, Move, Spread }
import ./trials { Tag }

pub data Measured { minute: Int, tenths: Int }

pub data Transcript {
  tag: Tag,
  spread: Spread?,
  stored_at: Int?,
  readings: List<Measured>,
  wet_minutes: List<Int>,
  missed_turns: List<Int>,
  moves: List<Move> = [],
}

pub fn of(record: Lot) -> Transcript {
  Transcript {
    tag: record.tag,
    spread: record.spread(),
    stored_at: if record.stage is :stored(_, minute) { minute } else { none },
    readings: record.readings.map(it => Measured { minute: it.minute, tenths: it.tenths }),
    wet_minutes: record.wet_minutes,
    missed_turns: record.missed_turns,
    moves: record.moves,
  }
}

// Whether the later transcript has all that this one has.
pub fn Transcript.leads_to(self, later: Transcript) -> Bool {
  later.tag == @tag
    and (@spread is none or later.spread == @spread)
    and (@stored_at is none or later.stored_at == @stored_at)
    and later.readings.starts_with(@readings)
    and later.wet_minutes.starts_with(@wet_minutes)
    and later.missed_turns.starts_with(@missed_turns)
    and later.moves.starts_with(@moves)
}
