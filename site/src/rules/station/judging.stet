// Counting each lot's handling, and judging the trials by it.
part of station

pub fn Station.comparison(self, trial: Trial) -> read Comparison? {
  @standings[Int(trial)].comparison
}

fn Station.judge_trials(edit self) {
  claim identical(self, Station { ..old self, standings: @standings })
  claim every i, was in old @standings { was.is_final() or @is_judged(i) }

  for i, trial in Trial.all {
    @standings[i].update(
      @trial_handling(Tag { trial, arm: :control }),
      @trial_handling(Tag { trial, arm: :treatment }),
      @now,
    )
  }
}

fn Station.trial_handling(self, tag: Tag) -> Handling {
  Handling { lot: @register.lot(tag), tally: @batches[tag.index()].trial_tally }
}

fn Station.tally_exposure(edit self) {
  claim identical(self, Station { ..old self, batches: @batches })
  claim every i, was in old @batches {
    @batches[i].trial_tally.turned_early == was.trial_tally.turned_early
  }

  claim every i, record in @register.lots {
    (was, now) = ((old @batches)[i].trial_tally, @batches[i].trial_tally)
    (not record.is_measured_dry() or identical(now, was))
      and (not @register.lot(record.tag.partner()).is_measured_dry()
        or identical(now.under_trees, was.under_trees))
  }

  sky = @sky()
  for i, record in @register.lots {
    plot = record.plot() else continue
    exposure: Exposure = match (clock.is_working_time(@now), @covered.has(plot.bed)) {
      (true, false) => :open_by_day(sun.tree_shade(plot, @now))
      (true, true) => :covered_by_day
      (false, false) => :open_at_night
      (false, true) => continue
    }

    partner = @register.lot(record.tag.partner())
    if partner.plot() is not none { @batches[i].add_harm_exposure(exposure) }
    if is_exposure_counted(record, partner, exposure, sky, @to_cover.has(plot.bed)) {
      @batches[i].add_trial_exposure(exposure)
    }
  }
}
