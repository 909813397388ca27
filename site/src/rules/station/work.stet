// Which jobs can be done, and who is given them.
part of station

const minutes_to_turn_a_section = 5
const minutes_to_measure = 12
const minutes_to_gather_or_spread_a_section = 5
const minutes_to_uncover = 4

// This is none if the job can't be done now, as when a lot to be turned is under a sheet.
pub fn Station.chore_for(self, job: Job) -> Chore? {
  match job {
    :turn(tag) => {
      plot = try @register.lot(tag).plot()
      if @covered.has(plot.bed) { return none }
      Chore { job, place: plot.stand(), minutes: plot.size * minutes_to_turn_a_section }
    }
    :measure(tag) => Chore {
      job,
      place: (try @register.lot(tag).plot()).stand(),
      minutes: minutes_to_measure,
    }
    :move(tag) => {
      (from, to) = (try @register.lot(tag).plot(), try @register.held.get(tag))
      if @covered.has(from.bed) or @covered.has(to.bed) { return none }
      minutes = 2 * from.size * minutes_to_gather_or_spread_a_section
      Chore { job, place: from.stand(), minutes, carry_to: to.stand() }
    }
    :cover(bed) if @register.is_in_use(bed) and not @covered.has(bed) => cover.covering(bed)
    :uncover(bed) if @covered.has(bed) => Chore {
      job,
      place: bed.stand(),
      minutes: minutes_to_uncover,
    }
    else => none
  }
}

// Covering comes first, then uncovering, then moves, and then the day's routine.
fn Station.share_out_work(edit self) {
  claim only_idle_hands_changed(old @crew, @crew)
  claim identical(self, Station { ..old self, crew: @crew })

  if not @crew.has_idle_hands() { return }
  cover.dispatch(edit @crew, @risks(@to_cover))

  var jobs = @covered.filter(bed => not @to_cover.has(bed)).map(bed => Job.uncover(bed))
  if clock.is_working_time(@now) {
    jobs += @register.held.map((tag, _) => Job.move(tag))
    jobs += routine.jobs_due(@register.lots, @batches, @now)
  }

  @crew.share_out(jobs.filter_map(job => @chore_for(job)))
}

fn Station.drop_impossible_jobs(edit self) {
  jobs = @crew.workers.filter_map(worker => worker.job())
  impossible = jobs.filter(job => @chore_for(job) is none)
  @crew.call_off(job => impossible.has(job))
}
