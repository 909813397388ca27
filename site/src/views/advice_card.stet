// The trials whose tree shade a move would even out.
import icons { Icon }
import ../console
import ../rules/advice
import ../rules/clock
import ./clicks { is_first_click }

pub view AdviceCard() {
  live moves = advice.worth_moving(console.station)

  if not @moves.is_empty() {
    <section class="panel card-stack" id="worth-moving" aria-label="Worth moving">
      <h2><Icon name={icons.trees}/>"Worth moving"</h2>
      for it in @moves key it.tag.trial {
        after = if it.after == 0 { "none" } else { clock.span_text(it.after) }
        <div class="advice">
          <p>
            <strong>{it.tag.trial.title}</strong> " "
            <small>
              "Takes a difference in tree shade of {clock.span_text(it.before)} a day to {after}."
            </small>
          </p>
          <button
            class="small"
            on.click={if is_first_click(event) { console.give(:move(it.tag, it.to)) }}
          >
            "Move {it.tag.label()} to {it.to.label()}"
          </button>
        </div>
      }
    </section>
  }
}
