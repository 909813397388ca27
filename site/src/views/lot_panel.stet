// One lot's record, with what can be done to it.
import icons { Icon }
import ../console
import ../moving
import ../panel
import ../rules/clock
import ../rules/history
import ../rules/lot { Lot }
import ../rules/moisture { percent_text }
import ../rules/transcript
import ../rules/trials { Tag }
import ../rules/yard { Plot }
import ./chart { Chart, Legend }
import ./move_form { MoveForm, MoveOnOrder }
import ./send_menu { SendMenu }

pub view LotPanel(tag: Tag) {
  live record = console.station.register.lot(tag)
  live protocol = tag.protocol()

  <section class="panel card-stack" id="lot" tabindex="-1" aria-label="The record of {tag.label()}">
    <header id="opened">
      <h2>"{tag.label()} · {@record.treatment()}"</h2>
      <button class="ghost icon small" aria-label="Close the record" on.click={panel.close()}>
        <Icon name={icons.x}/>
      </button>
    </header>
    <small>
      "{@protocol.process.label} {@protocol.variety}, compared with "
      <button class="link" aria-label="Open its partner" on.click={panel.open(:lot(tag.partner()))}>
        {tag.partner().label()}
      </button>
      " in "
      <button class="link" aria-label="Open its trial" on.click={panel.open(:trial(tag.trial))}>
        {tag.trial.title}
      </button>
      "."
    </small>
    match @record.stage {
      :unpicked => <p>"It's due from the field on {clock.date_text(tag.trial.arrives)}."</p>
      :in_sacks => <p>"It's in sacks by the store, waiting to be spread."</p>
      :drying(_) => {
        <Moisture record={@record}/>
        if @record.plot() is some(plot) { <Care record={@record} plot={plot}/> }
        <Clearance record={@record}/>
        <History record={@record}/>
      }
      :stored(_, _) => {
        <Moisture record={@record}/>
        <History record={@record}/>
      }
    }
  </section>
}

view Moisture(record: Lot) {
  live estimate = console.station.estimate(record.tag)

  <dl>
    <div id="measured">
      <dt>"Last measured"</dt>
      if record.readings.last() is some(reading) {
        <dd class="figure">{percent_text(reading.percent())}</dd>
        <dd><small>{clock.date_text(reading.minute)}</small></dd>
      } else {
        <dd class="figure">"Not yet"</dd>
      }
    </div>
    <div id="estimated">
      <dt>"Estimated"</dt>
      <dd class="figure"><i>{@estimate.text()}</i></dd>
      <dd><small>"give or take {@estimate.margin.to_fixed(1)}"</small></dd>
    </div>
  </dl>
  <Chart tags={[record.tag]}/>
  <Legend/>
  if console.station.is_over() {
    <small>
      "The solid line is what the moisture really was, which nobody could see at the time."
    </small>
  }
}

view Care(record: Lot, plot: Plot) {
  live (tag, bed) = (record.tag, plot.bed)
  live wait = record.minutes_to_turning()

  <p id="turning-due">
    if @wait > 0 {
      "Its next turning is in {clock.span_text(@wait)} of work."
    } else if @wait == 0 {
      "Its turning is due now."
    } else {
      <span class="warning">"Its turning is {clock.span_text(-@wait)} overdue."</span>
    }
  </p>
  <div class="row">
    <SendMenu job={:turn(@tag)} text="Turn" description="Turn {@tag.label()}"/>
    <SendMenu job={:measure(@tag)} text="Measure" description="Measure {@tag.label()}"/>
    if console.station.covered.has(@bed) {
      <SendMenu
        job={:uncover(@bed)}
        text="Uncover bed {@bed.label}"
        description="Uncover bed {@bed.label}"
      />
    } else {
      <SendMenu
        job={:cover(@bed)}
        text="Cover bed {@bed.label}"
        description="Cover bed {@bed.label}"
      />
    }
    <button
      class="small"
      aria-label="Move {@tag.label()}"
      aria-expanded={moving.tag == @tag}
      disabled={not moving.can_choose(@tag)}
      on.click={moving.begin(@tag)}
    >
      "Move"
    </button>
  </div>
  if moving.tag == @tag { <MoveForm tag={@tag}/> }
  if console.station.register.held.get(@tag) is some(to) {
    <MoveOnOrder tag={@tag} from={plot} to={to}/>
  }
}

view Clearance(record: Lot) {
  live is_too_dry = record.readings.last() is some(it) and it.tenths < lot.driest_tenths
  live is_ready = record.can_be_cleared(console.station.now)
  live is_stale = record.needs_fresh_reading(console.station.now)

  <div class="clearance" class.ready={@is_ready}>
    <p>
      <strong id="good-readings">
        if @is_stale { "Needs a fresh reading" } else { "{record.good_readings()} of 2 readings" }
      </strong>
      <small>
        if @is_too_dry {
          "Too dry. It regains moisture under a sheet."
        } else if @is_stale {
          "Its latest is over two working hours old."
        } else {
          "in 10–12%. Estimates never count."
        }
      </small>
    </p>
    <button
      class="small"
      class.primary={@is_ready}
      disabled={not @is_ready}
      on.click={console.give(:clear(record.tag))}
    >
      "Clear for storage"
    </button>
  </div>
}

view History(record: Lot) {
  <ol class="history" aria-label="Everything on its record" tabindex="0">
    for i, line in history.lines(transcript.of(record)) key i {
      <li data-kind={line.kind.name}>
        <span>{line.text}</span> " " <small>{clock.date_text(line.minute)}</small>
      </li>
    }
  </ol>
}
