import random
import ../helpers/erratic { moving_order }
import ./comparison { Verdict }
import ./season { Season }

// The card's rule as it's written, which tries an order to every place in the yard.
fn slow_advice(station: Station, trial: Trial) -> Advice? {
  verdict = try station.comparison(trial)
  if verdict.verdict() == Verdict.spoiled { return none }
  var lots = List<(Int, Tag, Plot)>()
  for tag in trial.tags() {
    plot = try station.register.lot(tag).plot()
    if station.register.held.has(tag) { return none }
    if station.register.lot(tag).readings.any(it => it.tenths <= 120) { return none }
    lots.push((sun.daily_tree_shade(plot), tag, plot))
  }

  lots.sort_by(it => it.0)
  (least, (most, tag, from)) = (lots[0].0, lots[1])
  if most - least < 60 { return none }

  var found = List<((Int, Int, Text), Plot)>()
  for to in [1, 2, 3, 4].flat_map(size => yard.plots_of_size(size)) {
    var register = copy station.register
    register.order_move(tag, to) catch _ { continue }
    gap = (sun.daily_tree_shade(to) - least).abs()
    if gap < 60 {
      found.push(((gap, yard.walking_distance(from.stand(), to.stand()), to.label()), to))
    }
  }

  (rank, to) = try found.min_by(it => it.0)
  Advice { tag, to, before: most - least, after: rank.0 }
}

test "through seasons of erratic moves, the advice is what trying every place would give" {
  set_time_limit(240s)
  var seen = Set<Advice>()
  for seed in 1..=6 {
    var season = Season(seed), rng = random.new(seed)
    while not season.station.is_over() {
      if season.station.sky() is :building(_) { expect season.give(:cover_all) }
      order = moving_order(edit rng, season)

      // These would soon spoil every trial.
      if order is not :send(_, _) { _ = season.give(order) }
      advised = worth_moving(season.station)
      expect season.station.is_over()
        or advised == Trial.all.filter_map(trial => slow_advice(season.station, trial))
      for it in advised { _ = seen.add(it) }
      _ = season.advance(20)
    }

    expect worth_moving(season.station).is_empty()
  }

  expect seen.size >= 20 and seen.keys().any(it => it.after > 0)
  expect Set.of(seen.keys().map(it => it.tag.arm)).size == 2
}
