// What a job changes, once a worker has finished it.
part of station

fn Station.do_jobs(edit self) {
  proved require every lot in @register.lots {
    every reading in lot.readings { reading.minute < @now }
  }

  claim @now == old @now
  claim every bed in @covered {
    (old @covered).has(bed) or (old @crew).is_finishing(:cover(bed))
  }

  claim every i, was in old @register.lots {
    is_turned = (old self).finishes_turning(was.tag)
    shows_turning(was, (old @batches)[i].trial_tally, self, is_turned)
  }

  claim every was in old @register.lots {
    shows_moving(was, old @register, self, (old @crew).is_finishing(:move(was.tag)))
  }

  claim every was in old @register.lots {
    shows_measuring(was, self, (old @crew).is_finishing(:measure(was.tag)))
  }

  jobs = @crew.pass_minute()
  for done, finished in jobs {
    invariant every i, was in old @register.lots {
      is_turned = jobs[..done].any(it => is_turning_of(was.tag, it.job, old @register))
      shows_turning(was, (old @batches)[i].trial_tally, self, is_turned)
    }

    invariant every was in old @register.lots {
      shows_moving(was, old @register, self, jobs[..done].any(it => it.job == Job.move(was.tag)))
    }

    invariant every was in old @register.lots {
      shows_measuring(was, self, jobs[..done].any(it => it.job == Job.measure(was.tag)))
    }

    @finish(finished)
  }
}

fn Station.finish(edit self, finished: Finished) {
  claim @now == old @now
  claim every i, was in old @register.lots {
    @register.lots[i].was_measured_dry_before(@now) == was.was_measured_dry_before(@now)
  }

  claim every bed in @covered { (old @covered).has(bed) or finished.job == Job.cover(bed) }
  claim every i, was in old @register.lots {
    is_turned = is_turning_of(was.tag, finished.job, old @register)
    shows_turning(was, (old @batches)[i].trial_tally, self, is_turned)
  }

  claim every was in old @register.lots {
    shows_moving(was, old @register, self, finished.job == Job.move(was.tag))
  }

  claim every was in old @register.lots {
    has_reading_now = was.readings.last() is some(last) and last.minute == @now
    shows_measuring(was, self, finished.job == Job.measure(was.tag) and not has_reading_now)
  }

  match finished.job {
    :turn(tag) => @turn(tag)
    :measure(tag) => @measure(tag, finished.hand)
    :move(tag) => @move(tag)
    :cover(bed) => @covered.push(bed)
    :uncover(bed) => @covered.retain(other => other != bed)
  }
}

fn Station.turn(edit self, tag: Tag) {
  record = @register.lot(tag)
  if is_turning_counted(record, @now) {
    @batches[tag.index()].add_early_turning(record.minutes_to_turning())
  }

  @register.note_turning(tag)
}

fn Station.move(edit self, tag: Tag) {
  move = @register.finish_move(tag, @now) else return
  @turn(tag)
  @note(:moved(tag, move))
}

fn Station.measure(edit self, tag: Tag, hand: Hand) {
  was_ready = @register.lot(tag).can_be_cleared(@now)
  reading = @batches[tag.index()].measure(@now, @meter_errors.below(5) - 2)
  @register.note_reading(reading)
  @note(:measured(hand, reading))
  if @register.lot(tag).can_be_cleared(@now) and not was_ready { @note(:ready(tag)) }
}
