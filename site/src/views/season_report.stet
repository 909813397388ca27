// What the season came to.
import ../confirmed
import ../console
import ../rules/comparison { Verdict }
import ../rules/trials { Trial, lot_count }

// A result needs both lots to have been measured dry, as well as even handling.
fn is_trusted(trial: Trial) -> Bool {
  console.station.comparison(trial)?.verdict() == Verdict.sound
    and trial.tags()
      .all(tag => comparison.drying_time(console.station.register.lot(tag)) is not none)
}

table remark(trusted: Int) -> Str {
  0     => "There's nothing here to publish. There's always next harvest."
  1..=3 => "A thin report. Most of these trials will have to be run again."
  4..=6 => "A useful season, with a few trials to repeat."
  else  => "Every comparison stands. Someone should roast a pan of the best lot for the crew."
}

pub view SeasonReport() {
  live lots = console.station.register.lots
  live trusted = Trial.all.count(is_trusted)

  <section class="panel card-stack" id="report" aria-label="The season's report">
    <h2>"The season's report"</h2>
    <p class="score">
      <strong>"{@trusted} of {Trial.all.size}"</strong> " trials gave a result that can be trusted."
    </p>
    <p>{remark(@trusted)}</p>
    <dl>
      <div>
        <dt>"Lots stored"</dt>
        <dd>"{@lots.count(lot => lot.stage is :stored(_, _))} of {lot_count}"</dd>
      </div>
      <div>
        <dt>"Lots wetted"</dt><dd>"{@lots.count(lot => not lot.wet_minutes.is_empty())}"</dd>
      </div>
      <div><dt>"Turnings missed"</dt><dd>"{@lots.sum(lot => lot.missed_turns.size)}"</dd></div>
    </dl>
    <small>"Open any lot to see what its moisture really was."</small>
    <button class="primary" on.click={confirmed.start_over()}>"Start a new season"</button>
  </section>
}
