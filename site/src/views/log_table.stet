// The station's logbook, with the latest entry first.
import fields
import extra/data_table { DataTable, column }
import ../console
import ../rules/clock

data Row { number: Int, time: Text, entry: Text, is_mishap: Bool }
Row is fields.Fields

const columns: List<data_table.Column> = [
  column("time", "Time", sortable: false, width: 130),
  column("entry", "Entry", sortable: false, cell_class: "wrap"),
]

pub view LogTable() {
  live log = console.station.log
  live rows = List
    .filled_by(@log.size, number => Row {
      number,
      time: clock.date_text(@log[number].minute),
      entry: @log[number].event.sentence(),
      is_mishap: @log[number].event.is_mishap(),
    })
    .reversed()
  live table = data_table.table(@rows, row => "{row.number}", columns)

  <DataTable table={@table} label="Logbook" id="logbook">
    view cell(row, field) {
      <span class.danger={row.is_mishap and field == "entry"}>{@table.cell_text(row, field)}</span>
    }
  </DataTable>
}
