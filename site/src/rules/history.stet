// A lot's record as a list of dated lines.
import ./clock
import ./lot { Lot }
import ./moisture { percent_text }
import ./trials

pub type Kind = handling | reading | good_reading | wetting | missed_turning

pub data Line { minute: Int, kind: Kind, text: Text }

// The latest line comes first.
pub fn lines(record: Lot) -> List<Line> {
  var found = List<Line>()
  if record.spread() is some(spread) {
    depth = trials.depth_text(spread.plot.size)
    found.push(Line {
      minute: spread.minute,
      kind: :handling,
      text: "Spread {depth} deep on {spread.plot.label()}",
    })
  }

  for reading in record.readings {
    kind: Kind = if lot.is_in_range(reading) { :good_reading } else { :reading }
    found.push(Line {
      minute: reading.minute,
      kind,
      text: "Measured {percent_text(reading.percent())}",
    })
  }

  for wetting in record.wettings() {
    found.push(Line {
      minute: wetting.from,
      kind: :wetting,
      text: "Rained on for {clock.span_text(wetting.minutes)}",
    })
  }

  for minute in record.missed_turns {
    found.push(Line { minute, kind: :missed_turning, text: "Missed a turning" })
  }

  if record.stage is :stored(_, minute) {
    found.push(Line { minute, kind: :handling, text: "Cleared for storage" })
  }

  found.sorted_by(line => line.minute).reversed()
}
