// The harm that rain would do to each bed, which decides the order of covering.
part of station

// The harm is what half an hour of rain would put back into the lot, in tenths of a point. So dry,
// thin layers come first. It counts double while there's still a comparison to spoil.
pub fn Station.harm_to(self, tag: Tag) -> Size {
  plot = @register.lot(tag).plot() else return 0
  regained = 300.0 * moisture.soaking(@estimate(tag).percent, trials.depth_mm(plot.size))
  tenths = regained.round().to_int_clamped(1, 1000)
  if @is_written_off(tag.trial) { tenths } else { 2 * tenths }
}

// This goes by the gaps as they are now, over the lots' whole records and their `harm_tally`, and
// not by the verdict. Saved seasons were played that way, and would come out differently by any
// other.
fn Station.is_written_off(self, trial: Trial) -> Bool {
  gaps = comparison.compare(
    @harm_handling(Tag { trial, arm: :control }),
    @harm_handling(Tag { trial, arm: :treatment }),
  )
  gaps is some(it) and it.verdict() == :spoiled
}

fn Station.harm_handling(self, tag: Tag) -> Handling {
  Handling { lot: @register.lot(tag), tally: @batches[tag.index()].harm_tally }
}

// Those of these beds that are open and have coffee on them.
pub fn Station.risks(self, beds: [Bed]) -> List<Risk> {
  open = beds.filter(bed => not @covered.has(bed) and @register.is_in_use(bed))
  open.map(bed => Risk { bed, harm: @register.tags_on(bed).sum(tag => @harm_to(tag)) })
}

// How the beds will be covered. Before that has been ordered, it's how they would be.
pub fn Station.cover_plan(self) -> List<cover.Step> {
  var hands = @crew
  if not @is_covering_all() { hands.call_off(job => job is not :cover(_)) }
  cover.plan(hands, @risks(Bed.all), @now)
}
