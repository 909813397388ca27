// One minute at the station, step by step.
part of station

pub fn Station.pass_minute(edit self) {
  claim if (old self).is_over() { identical(self, old self) } else { @now == old @now + 1 }
  claim if not (old self).is_over() {
    every i, was in old @register.lots { shows_rain(old self, was, @register.lots[i]) }
  }

  claim if not (old self).is_over() {
    every i, was in old @register.lots { shows_neglect(old self, was, @register.lots[i]) }
  }

  claim if not (old self).is_over() {
    every was in old @register.lots {
      shows_measuring(was, self, (old @crew).is_finishing(:measure(was.tag)))
    }
  }

  claim if not (old self).is_over() {
    every was in old @register.lots {
      shows_moving(was, old @register, self, (old @crew).is_finishing(:move(was.tag)))
    }
  }

  claim if not (old self).is_over() {
    every i, was in old @register.lots { shows_early_turning(old self, was, @batches[i]) }
  }

  // A bed counts as covered only once someone has finished covering it.
  claim every bed in @covered {
    (old @covered).has(bed) or (old @crew).is_finishing(:cover(bed))
  }

  if @is_over() { return }

  @share_out_work()
  @record_mishaps()
  @log_mishaps()
  @dry()
  @tally_exposure()
  @now += 1

  // Nobody who was handed a job just now can finish it in this minute.
  prove every tag: Tag {
    @crew.is_finishing(:move(tag)) == (old @crew).is_finishing(:move(tag))
      and @crew.is_finishing(:turn(tag)) == (old @crew).is_finishing(:turn(tag))
  }

  prove every tag: Tag { @finishes_turning(tag) == (old self).finishes_turning(tag) }

  @do_jobs()
  @drop_impossible_jobs()
  @receive_harvests()
  @watch_the_sky()
  @judge_trials()
}

fn Station.record_mishaps(edit self) {
  claim identical(self, Station { ..old self, register: @register })
  claim identical(@register.held, old @register.held)
  claim every i, was in old @register.lots {
    @register.lots[i].stage == was.stage and @register.lots[i].moves == was.moves
  }

  claim every i, was in old @register.lots { shows_rain(old self, was, @register.lots[i]) }
  claim every i, was in old @register.lots {
    is_counted = was.stage is :drying(_) and 7 * 60 <= @now % (24 * 60) < 17 * 60
    is_missed = is_counted and misses_next_minute(was)
    missed = if is_missed { was.missed_turns + [@now] } else { was.missed_turns }
    @register.lots[i].missed_turns == missed
      and @register.lots[i].minutes_unturned
        == was.minutes_unturned + if is_counted { 1 } else { 0 }
  }

  if @sky() == :raining { @register.note_rain(@now, @covered) }
  if clock.is_working_time(@now) { @register.note_working_minute(@now) }
}

fn Station.log_mishaps(edit self) {
  claim identical(self, Station { ..old self, log: @log })

  for record in @register.lots {
    if record.wet_minutes.last() == @now and not record.wet_minutes.has(@now - 1) {
      @log.push(Entry { minute: @now, event: :wetted(record.tag) })
    }

    if record.missed_turns.last() == @now {
      @log.push(Entry { minute: @now, event: :missed_turning(record.tag) })
    }
  }
}

fn Station.dry(edit self) {
  claim identical(self, Station { ..old self, batches: @batches })
  claim every i, was in old @batches { identical(@batches[i].trial_tally, was.trial_tally) }

  (is_raining, through_cloud) = (@sky() == :raining, 1.0 - 0.85 * @cloud())
  for i, record in @register.lots {
    plot = record.plot() else continue
    is_covered = @covered.has(plot.bed)
    edit batch = @batches[i]
    if @now % clock.hour == 0 { batch.keep_sample(@now) }
    batch.pass_minute(Conditions {
      process: record.tag.protocol().process,
      depth_mm: trials.depth_mm(plot.size),
      light: if is_covered { 0.0 } else { through_cloud * sun.light_on(plot, @now) },
      minutes_unturned: record.minutes_unturned,
      is_covered,
      is_raining,
    })
  }
}

fn Station.receive_harvests(edit self) {
  claim identical(@register.held, old @register.held)
  claim every i, was in old @register.lots {
    @register.lots[i].plot() == was.plot() and has_same_entries(was, @register.lots[i])
  }

  trial = Trial.all.first_where(it => it.arrives == @now) else return
  @register.receive(Tag { trial, arm: :control })
  @register.receive(Tag { trial, arm: :treatment })
  @note(:harvest(trial))
}

// The crew needs no telling at dawn or at dusk, or once the rain is actually falling.
fn Station.watch_the_sky(edit self) {
  claim identical(self, Station { ..old self, crew: @crew, to_cover: @to_cover, log: @log })

  if clock.time_of_day(@now) == clock.work_starts { @uncover_all() }
  if clock.time_of_day(@now) == clock.work_ends { @to_cover = Bed.all }
  if @sky() == @weather.sky(@now - 1) { return }

  match @sky() {
    :building(forecast) => @note(:clouds(forecast))
    :raining => {
      @note(:rain)
      if not @is_covering_all() { @cover_all() }
    }
    :clear => {
      @note(:sky_cleared)
      @uncover_all()
    }
  }
}
