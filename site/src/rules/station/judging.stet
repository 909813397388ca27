// Counting each lot's handling, and judging the trials by it.
part of station

pub fn Station.comparison(self, trial: Trial) -> read Comparison? {
  @standings[Int(trial)].comparison
}

fn Station.judge_trials(edit self) {
  claim identical(self, Station { ..old self, standings: @standings })
  claim every i, was in old @standings { was.is_final() or @is_judged(i) }

  for i, trial in Trial.all {
    @standings[i].update(
      @handling(Tag { trial, arm: :control }),
      @handling(Tag { trial, arm: :treatment }),
      @now,
    )
  }
}

fn Station.handling(self, tag: Tag) -> Handling {
  Handling {
    lot: @register.lot(tag),
    sun_lost: @batches[tag.index()].tally.sun_lost(),
    extras: @batches[tag.index()].extras(),
  }
}

fn Station.count_exposure(edit self) {
  claim identical(self, Station { ..old self, batches: @batches })
  claim every i, was in old @batches { @batches[i].tally.turned_early == was.tally.turned_early }
  claim every i, record in @register.lots {
    (was, now) = ((old @batches)[i].tally, @batches[i].tally)
    (not record.is_measured_dry() or identical(now, was))
      and (not @register.lot(record.tag.partner()).is_measured_dry()
        or identical(now.under_trees, was.under_trees))
  }

  for i, record in @register.lots {
    plot = record.plot() else continue
    exposure: Exposure = match (clock.is_working_time(@now), @covered.has(plot.bed)) {
      (true, false) => :open_by_day(sun.tree_shade(plot, @now))
      (true, true) => :covered_by_day
      (false, false) => :open_at_night
      (false, true) => continue
    }

    if @register.has_partner_out(record.tag) { @batches[i].count_for_harm(exposure) }
    if @counts_for_trial(record, plot.bed, exposure) { @batches[i].count_for_trial(exposure) }
  }
}

// With its partner measured dry, a lot has nothing to be matched against but the routine. So all
// that counts then is where the technician's orders depart from that.
fn Station.counts_for_trial(self, record: Lot, bed: Bed, exposure: Exposure) -> Bool {
  if record.is_measured_dry() { return false }
  if not @register.lot(record.tag.partner()).is_measured_dry() {
    return @register.has_partner_out(record.tag)
  }

  // Only her orders put a bed on `to_cover` on a clear day, or take one off it at night.
  match exposure {
    :open_by_day(_) => false
    :covered_by_day => @sky() == :clear and @to_cover.has(bed)
    :open_at_night => not @to_cover.has(bed)
  }
}
