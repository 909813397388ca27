// The moves that would even out a trial's tree shade.
import ./clock
import ./placing
import ./register { Register }
import ./station { Station }
import ./sun
import ./trials { Tag, Trial }
import ./yard { Plot }

// `before` and `after` are how many minutes a day the two lots' tree shade differs by.
pub data Advice { tag: Tag, to: Plot, before: Int, after: Int }

pub fn worth_moving(station: Station) -> List<Advice> {
  // The button that goes with a piece of advice is never refused.
  claim every it in result {
    station.register.can_move(it.tag, it.to) and not station.is_over()
  }

  // No move is advised once tree shade has stopped counting.
  claim every it in result {
    every tag in [it.tag, it.tag.partner()] { station.register.lot(tag).measured_dry_at() is none }
  }

  if station.is_over() { return [] }
  unspoiled =
    Trial.all.filter(trial => station.comparison(trial) is some(it) and it.verdict() != :spoiled)
  unspoiled.filter_map(trial => evening_out(station.register, trial))
}

fn evening_out(register: Register, trial: Trial) -> Advice? {
  claim if result is some(it) {
    it.tag.trial == trial and register.can_move(it.tag, it.to) and it.after < 60 <= it.before
  }

  control = Tag { trial, arm: :control }
  if register.held.has(control) or register.held.has(control.partner()) { return none }
  if register.lot(control).is_measured_dry() or register.lot(control.partner()).is_measured_dry() {
    return none
  }

  one = sun.daily_tree_shade(try register.lot(control).plot())
  other = sun.daily_tree_shade(try register.lot(control.partner()).plot())
  before = (one - other).abs()
  if before < clock.hour { return none }

  tag = if one > other { control } else { control.partner() }
  to = try placing.suggest_move(register, tag)
  after = (sun.daily_tree_shade(to) - min(one, other)).abs()
  if after < clock.hour { Advice { tag, to, before, after } } else { none }
}
