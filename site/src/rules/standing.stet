// How one trial stands as the season goes on.
import ./comparison { Comparison, Spoiling, fits_records }
import ./handling { Handling }
import ./lot { Lot }
import ./trials { Tag, Trial }

// `control` and `treatment` are the handling that the trial was last judged by.
pub type Standing { control: Handling, treatment: Handling, pub readonly comparison: Comparison? }
  claim fits_records(@comparison, @control.lot, @treatment.lot)
  claim if @comparison is some(it) { it.has_noted_spoiling() }
  claim every method { verdict_goes_forward(old @comparison, @comparison) }

// As time goes forward, a spoiled trial stays spoiled, and a final verdict never changes, nor does
// its table.
pub spec fn verdict_goes_forward(earlier: Comparison?, later: Comparison?) -> Bool {
  was = earlier else return true
  now = later else return false
  (was.verdict() != :spoiled or now.verdict() == :spoiled)
    and now.spoilings.starts_with(was.spoilings)
    and (not was.is_final or identical(now, was))
}

pub fn Standing.new(trial: Trial) -> Standing {
  Standing {
    control: Handling { lot: Lot { tag: Tag { trial, arm: :control } } },
    treatment: Handling { lot: Lot { tag: Tag { trial, arm: :treatment } } },
    comparison: none,
  }
}

pub fn Standing.is_final(self) -> Bool { @comparison is some(it) and it.is_final }

pub fn Standing.spoilings(self) -> List<Spoiling> { @comparison?.spoilings else [] }

pub fn Standing.update(edit self, take control: Handling, take treatment: Handling, now: Int) {
  proved require @comparison is none
    or (control.lot.spread() is not none and treatment.lot.spread() is not none)
  claim old @is_final() or fits_records(@comparison, old control.lot, old treatment.lot)

  if @is_final() { return }

  // Judging every minute afresh would make a season take twice as long to load.
  drop_details(edit control)
  drop_details(edit treatment)
  if control == @control and treatment == @treatment { return }

  judged = comparison.judge(control, treatment, @spoilings(), now)
  self = Standing { control, treatment, comparison: judged }
}

// In most minutes nothing changes but the turning clock or a fraction of a minute's shade, and
// neither is any part of a verdict.
fn drop_details(edit it: Handling) {
  it.lot.minutes_unturned = 0
  it.tally.under_trees = it.tally.under_trees.round()
}
