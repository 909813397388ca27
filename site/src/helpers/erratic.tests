// Orders that are picked at random, and may well be refused.
import random { Rng }
import ../rules/crew { Hand, Job }
import ../rules/placing
import ../rules/season { Order, Season }
import ../rules/station { Station }
import ../rules/trials { Tag, lot_count }
import ../rules/yard

// The minutes that pass after a generated order.
pub type Pause = Int where 0 <= it <= 600

// An order to spread, turn, measure, cover, uncover or clear one lot.
pub fn handling_order(edit rng: Rng, station: Station) -> Order? {
  tag = Tag.from_index(rng.below(lot_count))
  plot = station.register.lot(tag).plot() else return Order.spread(
    tag,
    try placing.suggest(station.register, tag, tag.protocol().sections),
  )

  jobs = [Job.turn(tag), :measure(tag), :cover(plot.bed), :uncover(plot.bed)]
  if rng.chance(0.2) {
    Order.clear(tag)
  } else {
    Order.send(Hand.all[rng.below(3)], jobs[rng.below(4)])
  }
}

// An order to move a lot, or one that could get in the way of a move.
pub fn moving_order(edit rng: Rng, season: Season) -> Order {
  register = season.station.register
  tag = if not register.held.is_empty() and rng.chance(0.4) {
    register.held.keys()[rng.below(register.held.size)]
  } else {
    Tag.from_index(rng.below(lot_count))
  }

  size = if rng.chance(0.8) { tag.protocol().sections } else { 1 }
  plots = yard.plots_of_size(size)
  (plot, hand) = (plots[rng.below(plots.size)], Hand.all[rng.below(3)])
  bed = (register.held.get(tag) else plot).bed
  match rng.below(24) {
    0 => :cancel_move(tag)
    1 => :clear(tag)
    2 => :send(hand, :move(tag))
    3 => :send(hand, :turn(tag))
    4 => :send(hand, :measure(tag))
    5 => :send(hand, :cover(bed))
    6..=8 => :send(hand, :uncover(bed))
    9 => :spread(tag, plot)
    else => :move(tag, plot)
  }
}
