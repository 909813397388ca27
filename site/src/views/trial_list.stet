// Every trial, with how its comparison stands.
import ../console
import ../panel
import ../rules/clock
import ../rules/comparison { Verdict }
import ../rules/trials { Trial }

pub view TrialList() {
  <section class="panel card-stack" id="standings" aria-label="Trial comparisons">
    <h2>"Trial comparisons"</h2>
    <ul>
      for trial in Trial.all {
        <li>
          <button
            class="plain"
            aria-label="Open {trial.title}"
            on.click={panel.open(:trial(trial))}
          >
            <span><strong>{trial.title}</strong> " " <small>{standing(trial)}</small></span>
            " "
            <TrialBadge trial={trial}/>
          </button>
        </li>
      }
    </ul>
  </section>
}

pub fn standing(trial: Trial) -> Text {
  if console.station.comparison(trial) is some(comparison) { return comparison.summary() }
  if console.station.now < trial.arrives { return "Harvest due {clock.date_text(trial.arrives)}" }
  if console.station.is_over() { "Never got under way" } else { "Waiting to be spread" }
}

pub view TrialBadge(trial: Trial) {
  if console.station.comparison(trial) is some(comparison) {
    <span class="badge {tone(comparison.verdict())}">{comparison.verdict().label}</span>
  }
}

pub table tone(verdict: Verdict) -> Literal {
  :sound    => "success"
  :doubtful => "warning"
  :spoiled  => "danger"
}
