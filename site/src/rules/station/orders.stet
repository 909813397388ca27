// The technician's orders.
part of station

pub data CannotBeDone {}

pub fn Station.spread(edit self, tag: Tag, plot: Plot) {
  @register.spread(tag, plot, @now)
  @batches[tag.index()].keep_sample(@now)
  @note(:spread(tag, plot))
  @judge_trials()
}

pub fn Station.clear(edit self, tag: Tag) {
  @register.clear(tag, @now)
  @batches[tag.index()].keep_sample(@now)
  @note(:stored(tag))
  @drop_impossible_jobs()
}

pub fn Station.order_move(edit self, tag: Tag, to: Plot) {
  if @is_over() { fail CannotBeDone {} }
  @register.order_move(tag, to)
}

pub fn Station.cancel_move(edit self, tag: Tag) {
  @register.cancel_move(tag)
  @drop_impossible_jobs()
}

pub fn Station.send(edit self, hand: Hand, job: Job) {
  chore = @chore_for(job) else fail CannotBeDone {}
  if job is :cover(bed) and not @to_cover.has(bed) { @to_cover.push(bed) }
  if job is :uncover(bed) { @to_cover.retain(other => other != bed) }
  @crew.send(hand, chore)
}

// Everyone drops their other work, and covers the beds.
pub fn Station.cover_all(edit self) {
  @to_cover = Bed.all
  @crew.call_off(job => job is not :cover(_))
  cover.dispatch(edit @crew, @risks(@to_cover))
}

pub fn Station.uncover_all(edit self) {
  @to_cover = []
  @crew.call_off(job => job is :cover(_))
}

pub fn Station.is_covering_all(self) -> Bool { @to_cover.size == Bed.all.size }
