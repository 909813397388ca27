// The lots that can be cleared for storage, and those that have to be measured again first.
import icons { Icon }
import ../console
import ../rules/clock
import ../rules/moisture { percent_text }
import ./clicks { is_first_click }
import ./send_menu { SendMenu }

pub view ReadyCard() {
  live ready = console.station.register.lots.filter(lot => lot.can_be_cleared(console.station.now))

  if not @ready.is_empty() {
    <section class="panel card-stack" id="ready" aria-label="Ready for storage">
      <h2><Icon name={icons.warehouse}/>"Ready for storage"</h2>
      for lot in @ready key lot.tag.index() {
        latest = lot.readings[lot.readings.size - 2..].map(it => percent_text(it.percent()))
        <div class="row">
          <p><strong>{lot.tag.label()}</strong> " measured {latest.join(", then ")}"</p>
          <button
            class="small end"
            aria-label="Clear {lot.tag.label()} for storage"
            on.click={if is_first_click(event) { console.give(:clear(lot.tag)) }}
          >
            "Clear"
          </button>
        </div>
      }
      <small>
        "A lot that's left out goes on drying, so its latest reading is good for two working hours."
      </small>
    </section>
  }
}

pub view StaleCard() {
  live stale =
    console.station.register.lots.filter(it => it.needs_fresh_reading(console.station.now))

  if not @stale.is_empty() {
    <section class="panel card-stack stale" id="stale" aria-label="Needs a fresh reading">
      <h2><Icon name={icons.gauge}/>"Needs a fresh reading"</h2>
      for lot in @stale key lot.tag.index() {
        latest = lot.readings[lot.readings.size - 1]
        <div class="row">
          <p>
            <strong>{lot.tag.label()}</strong> " last measured {clock.date_text(latest.minute)}"
          </p>
          <SendMenu
            job={:measure(lot.tag)}
            text="Measure"
            description="Measure {lot.tag.label()} again"
          />
        </div>
      }
      <small>
        if console.station.is_over() {
          "The season is over, so no more readings can be taken."
        } else {
          "After two working hours, it takes one more reading in range to clear a lot."
        }
      </small>
    </section>
  }
}
