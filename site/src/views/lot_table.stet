// Every lot that has been harvested, in a table that can be sorted and downloaded.
import browser
import fields
import icons { Icon }
import extra/data_table { column }
import ../console
import ../panel
import ../rules/clock
import ../rules/history
import ../rules/lot { Lot }
import ../rules/moisture { percent_text }
import ../rules/transcript { Transcript }
import ../rules/trials { Tag }

data Row {
  tag: Tag,
  lot: Text,
  treatment: Text,
  place: Text,
  estimate: F64?,
  measured: F64?,
  wet_minutes: Int,
  missed_turns: Int,
  status: Text,
}

Row is fields.Fields

const columns: List<data_table.Column> = [
  column("lot", "Lot"),
  column("treatment", "Treatment"),
  column("place", "Bed"),
  column("estimate", "Estimated"),
  column("measured", "Measured"),
  column("wet_minutes", "Rain"),
  column("missed_turns", "Missed turns"),
  column("status", "Status"),
]

fn row_for(record: Lot) -> Row {
  estimate = console.station.estimate(record.tag).percent
  Row {
    tag: record.tag,
    lot: record.tag.label(),
    treatment: record.treatment(),
    place: place_of(record),
    estimate: if record.stage is :drying(_) { (estimate * 10.0).round() / 10.0 } else { none },
    measured: record.readings.last()?.percent(),
    wet_minutes: record.wet_minutes.size,
    missed_turns: record.missed_turns.size,
    status: status_of(record),
  }
}

fn place_of(record: Lot) -> Text {
  plot = record.last_plot() else return ""
  if record.stage is :stored(_, _) { "was {plot.label()}" } else { plot.label() }
}

fn status_of(record: Lot) -> Text {
  match record.stage {
    :unpicked | :in_sacks => "In sacks"
    :stored(_, _) => "Stored"
    :drying(_) if record.needs_fresh_reading(console.station.now) => "Needs a fresh reading"
    :drying(_) => ["Drying", "1 reading in range", "Ready to clear"][record.good_readings()]
  }
}

pub view LotTable() {
  live rows = console.station.register.lots.filter(it => it.stage is not :unpicked).map(row_for)
  live table = data_table.table(@rows, row => row.lot, columns)

  <data_table.Table table={@table} label="Lots" id="lots">
    view cell(row, field) {
      match field {
        "lot" => <button
          class="link"
          aria-label="Open {row.lot}"
          on.click={panel.open(:lot(row.tag))}
        >
          {row.lot}
        </button>
        "estimate" => if row.estimate is some(percent) { <i>"≈{percent_text(percent)}"</i> }
        "measured" => if row.measured is some(percent) { <strong>{percent_text(percent)}</strong> }
        "wet_minutes" => if row.wet_minutes > 0 {
          <span class="wet">{clock.span_text(row.wet_minutes)}</span>
        } else {
          "None"
        }
        "missed_turns" => <span class.warning={row.missed_turns > 0}>"{row.missed_turns}"</span>
        else => "{@table.cell_text(row, field)}"
      }
    }
  </data_table.Table>
  <button class="ghost" on.click={download(console.station.register.transcripts())}>
    <Icon name={icons.download}/>
    "Download the records"
  </button>
}

pub fn download(records: [Transcript]) {
  Files.download(File([history.csv_of(records)], "lot-records.csv"))
}
