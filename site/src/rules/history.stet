// A lot's record as a list of dated lines.
import csv
import ./clock
import ./lot
import ./moisture { percent_text }
import ./transcript { Transcript }
import ./trials

pub type Kind = handling | reading | good_reading | wetting | missed_turning

pub data Line { minute: Int, kind: Kind, text: Text }

// The latest line comes first.
pub fn lines(record: Transcript) -> List<Line> {
  var found = List<Line>()
  if record.spread is some(spread) {
    depth = trials.depth_text(spread.plot.size)
    found.push(Line {
      minute: spread.minute,
      kind: :handling,
      text: "Spread {depth} deep on {spread.plot.label()}",
    })
  }

  for move in record.moves {
    found.push(Line {
      minute: move.minute,
      kind: :handling,
      text: "Moved from {move.from.label()} to {move.to.label()}",
    })
  }

  for reading in record.readings {
    kind: Kind = if lot.is_in_range(reading.tenths) { :good_reading } else { :reading }
    found.push(Line {
      minute: reading.minute,
      kind,
      text: "Measured {percent_text(F64(reading.tenths) / 10.0)}",
    })
  }

  for wetting in lot.wettings(record.wet_minutes) {
    found.push(Line {
      minute: wetting.from,
      kind: :wetting,
      text: "Rained on for {clock.span_text(wetting.minutes)}",
    })
  }

  for minute in record.missed_turns {
    found.push(Line { minute, kind: :missed_turning, text: "Missed a turning" })
  }

  if record.stored_at is some(minute) {
    found.push(Line { minute, kind: :handling, text: "Cleared for storage" })
  }

  found.sorted_by(line => line.minute).reversed()
}

// Each line of each lot's record, from the earliest. Estimates aren't part of the record.
pub fn csv_of(records: [Transcript]) -> Text {
  var sheet = csv.Writer.for_people(',')
  sheet.write_row(["Lot", "Trial", "Treatment", "Day", "Time", "Entry"])
  for record in records {
    (tag, treatment) = (record.tag, record.tag.treatment(record.spread?.plot))
    for line in lines(record).reversed() {
      (day, time) = ("{clock.day_of(line.minute)}", clock.time_text(line.minute))
      sheet.write_row([tag.label(), tag.trial.title, treatment, day, time, line.text])
    }
  }

  // Without this mark, Excel doesn't read the file as UTF-8.
  "\u{feff}{sheet.take_text()}"
}
