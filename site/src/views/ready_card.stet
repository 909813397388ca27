// The lots that can be cleared for storage. They go on drying until they are.
import icons { Icon }
import ../console
import ../rules/moisture { percent_text }

pub view ReadyCard() {
  live ready = console.station.register.lots.filter(lot => lot.can_be_cleared())

  if not @ready.is_empty() {
    <section class="panel card-stack" id="ready" aria-label="Ready for storage">
      <h2><Icon name={icons.warehouse}/>"Ready for storage"</h2>
      for lot in @ready key lot.tag.index() {
        latest = lot.readings[lot.readings.size - 2..].map(it => percent_text(it.percent()))
        <div class="row">
          <p><strong>{lot.tag.label()}</strong> " measured {latest.join(", then ")}"</p>
          <button
            class="small end"
            aria-label="Clear {lot.tag.label()} for storage"
            on.click={if event.click_count < 2 { console.give(:clear(lot.tag)) }}
          >
            "Clear"
          </button>
        </div>
      }
      <small>"A lot that's left out goes on drying, and may fall below 10%."</small>
    </section>
  }
}
