// One trial: how its two lots have dried, and each way in which their handling is compared.
import fields
import icons { Icon }
import extra/data_table
import ../console
import ../panel
import ../rules/clock
import ../rules/comparison { Comparison, Verdict }
import ../rules/lot { Lot }
import ../rules/trials { Trial }
import ./chart { Chart, Legend }
import ./trial_list { TrialBadge, standing, tone }

pub view TrialPanel(trial: Trial) {
  <section class="panel card-stack" id="trial" tabindex="-1" aria-label="The trial {trial.title}">
    <header id="opened">
      <h2>{trial.title}</h2>
      <button class="ghost icon small" aria-label="Close the trial" on.click={panel.close()}>
        <Icon name={icons.x}/>
      </button>
    </header>
    <Outcome trial={trial}/>
    if console.station.comparison(trial) is some(comparison) {
      <Legend/>
      if comparison.spoiled_since() is some(minute) {
        <p id="spoiled-since">
          "It was first spoiled on {clock.date_text(minute)}, and stays spoiled."
        </p>
      }
      if comparison.is_final {
        <p id="final">
          "Both lots have been measured dry, so the verdict and this table are final."
        </p>
      }
      <Checks comparison={comparison}/>
      <small>
        "A lot's handling counts until it's measured dry, and tree shade only until either lot is. "
        "Once its partner is measured dry, sheets and nights count only where your orders have it "
        "covered in working time under a clear sky, or open at night. "
        "A night is from 17:00 to 07:00, and shade and sheets are counted by day."
      </small>
    }
  </section>
}

// The verdict, each lot's drying time, and the chart of both.
pub view Outcome(trial: Trial) {
  <p class="standing"><TrialBadge trial={trial}/> " " {standing(trial)}</p>
  <ul class="arms">
    for tag in trial.tags() key tag.index() {
      record = console.station.register.lot(tag)
      <li data-arm={tag.arm.name}>
        <button class="link" on.click={panel.open(:lot(tag))}>{tag.label()}</button>
        " {record.treatment()} "
        <strong>{result_text(record)}</strong>
      </li>
    }
  </ul>
  <Chart tags={trial.tags()}/>
}

fn result_text(record: Lot) -> Text {
  if comparison.drying_time(record) is some(minutes) { return "dry in {clock.span_text(minutes)}" }
  if record.spread() is none { "not spread" } else { "not yet dry" }
}

data CheckRow { aspect: Text, control: Text, treatment: Text, verdict: Verdict }
CheckRow is fields.Fields

view Checks(comparison: Comparison) {
  live tags = comparison.trial.tags()
  live rows = comparison.checks.map(check => CheckRow {
    aspect: check.aspect.label,
    control: check.control,
    treatment: check.treatment,
    verdict: comparison.verdict_on(check),
  })

  live columns = [
    data_table.column("aspect", "Handling", sortable: false),
    data_table.column("control", @tags[0].label(), sortable: false),
    data_table.column("treatment", @tags[1].label(), sortable: false),
  ]
  live table = data_table.table(@rows, row => row.aspect, @columns)

  <data_table.Table
    table={@table}
    label="How the two lots were handled"
    cards={false}
    class="checks"
  >
    view cell(row, field) {
      if field == "aspect" {
        <span class="status {tone(row.verdict)}">{row.aspect}</span>
        if row.verdict != :sound { <span class="sr-only">" ({row.verdict.name})"</span> }
      } else {
        {@table.cell_text(row, field)}
      }
    }
  </data_table.Table>
}
