// The sun's course, and the shadows that it throws across the yard.
import math
import ./clock
import ./yard { Plot }

// This goes from -1 at sunrise, through 0 at noon, to 1 at sunset. So near the equator, those are
// at six o'clock all year.
pub fn lean(minute: Int) -> F64 {
  F64(clock.time_of_day(minute) - 12 * clock.hour) / F64(6 * clock.hour)
}

pub fn strength(minute: Int) -> F64 { max(0.0, (lean(minute) * math.pi / 2.0).cos()) }

pub data Tree { x: F64, y: F64, radius: F64 }

pub const trees: List<Tree> = [
  Tree { x: 2.5, y: 12.0, radius: 6.5 },
  Tree { x: 107.5, y: 30.0, radius: 6.5 },
  Tree { x: 110.0, y: 11.0, radius: 4.0 },
]

// An ellipse on the ground.
pub data Shadow { x: F64, y: F64, half_length: F64, half_width: F64 }

// Shadows fall west in the morning and east in the afternoon, and a little north in this season.
pub fn Tree.shadow(self, minute: Int) -> Shadow {
  Shadow {
    x: @x + lean(minute) * @radius * 4.0,
    y: @y - 2.0,
    half_length: @radius * (1.0 + lean(minute).abs()),
    half_width: @radius * 0.9,
  }
}

fn Shadow.has(self, x: F64, y: F64) -> Bool {
  ((x - @x) / @half_length).hypot((y - @y) / @half_width) <= 1.0
}

// The share of a plot's sections whose middles are in a tree's shadow.
pub fn tree_shade(plot: Plot, minute: Int) -> F64 {
  var shaded = 0
  for section in 0..plot.size {
    x = F64(plot.west()) + (F64(section) + 0.5) * F64(yard.section_length)
    if trees.any(tree => tree.shadow(minute).has(x, F64(plot.bed.y))) { shaded += 1 }
  }

  F64(shaded) / F64(plot.size)
}

// How many minutes of a working day a plot spends in the trees' shade.
pub fn daily_tree_shade(plot: Plot) -> Int {
  daily_shades.get(plot) else panic("every plot is in the table")
}

// The desk asks for these in every minute, so they're worked out once, as the page is built.
const daily_shades: Map<Plot, Int> = Map.of(
  [1, 2, 3, 4].flat_map(size => yard.plots_of_size(size)),
  plot => (plot, add_up_shade(plot)),
)

fn add_up_shade(plot: Plot) -> Int {
  var minutes = 0.0
  for minute in clock.work_starts..clock.work_ends by 5 {
    minutes += 5.0 * tree_shade(plot, minute)
  }

  minutes.round().to_int_clamped(0, clock.day)
}

const tree_blocks = 0.7
const net_blocks = 0.55

// The light that reaches a plot under a clear sky.
pub fn light_on(plot: Plot, minute: Int) -> F64 {
  through_net = if plot.bed.has_net { 1.0 - net_blocks } else { 1.0 }
  strength(minute) * through_net * (1.0 - tree_blocks * tree_shade(plot, minute))
}

test "the trees shade bed F in the morning, and bed A in the afternoon" {
  (west, east) = (Plot { bed: :a, first: 0, size: 2 }, Plot { bed: :f, first: 2, size: 2 })
  (morning, afternoon) = (clock.at(1, 9), clock.at(1, 15))
  expect tree_shade(east, morning) == 1.0 and tree_shade(west, morning) == 0.0
  expect tree_shade(east, afternoon) == 0.0 and tree_shade(west, afternoon) == 1.0
  expect daily_tree_shade(Plot { bed: :e, first: 0, size: 4 }) == 0
}

test "the net lets less than half of the light through, and there's none at night" {
  expect light_on(Plot { bed: :e, first: 0, size: 1 }, clock.at(2, 12)) == 1.0
  expect light_on(Plot { bed: :g, first: 0, size: 1 }, clock.at(2, 12)).to_fixed(2) == "0.45"
  expect strength(clock.at(2, 3)) == 0.0 and strength(clock.at(2, 21)) == 0.0
}

test "every plot has its own daily shade in the table" (plot: Plot) {
  expect daily_tree_shade(plot) == add_up_shade(plot)
}
