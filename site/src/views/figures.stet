// The workers on the map.
import ../console
import ../rules/crew { Hand, Worker, meters_a_minute }
import ../rules/yard { Point }
import ../timer
import ./scenery { scale }

// Where to draw a worker who's partway through the latest minute's walk.
fn mid_stride(worker: Worker, fraction: F64) -> (F64, F64) {
  meters = fraction * F64(meters_a_minute)
  whole = meters.floor().to_int_clamped(0, meters_a_minute)
  behind = yard.walk(worker.came_from, worker.position, whole)
  ahead = yard.walk(behind, worker.position, 1)
  (between(behind.x, ahead.x, meters - F64(whole)), between(behind.y, ahead.y, meters - F64(whole)))
}

fn between(from: Int, to: Int, share: F64) -> F64 {
  ((F64(from) + F64(to - from) * share) * F64(scale)).round()
}

// A dotted line along the paths, to wherever the worker is going.
fn route(worker: Worker) -> Text {
  var here = worker.position, line = "M{spot(here)}"
  while here != worker.destination() {
    here = yard.walk(here, worker.destination(), 1)
    line.add("L{spot(here)}")
  }

  line
}

fn spot(point: Point) -> Text { "{point.x * scale} {point.y * scale}" }

// The room that a figure needs on the map.
const figure_width = 30.0
const figure_height = 42.0

// The nearest spot to this one, to its east or west, that's clear of those that are taken.
fn clear_of(taken: [(F64, F64)], wanted: (F64, F64)) -> (F64, F64) {
  (x, y) = wanted
  level = taken.filter(other => (other.1 - y).abs() < figure_height)
  var aside = 0.0
  while level.any(other => (other.0 - (x + aside)).abs() < figure_width) {
    aside = if aside > 0.0 { -aside } else { 1.0 - aside }
  }

  (x + aside, y)
}

// Where to draw each worker, so that none hides another. Those who are walking give way.
fn side_by_side(workers: [Worker], fraction: F64) -> Map<Hand, (F64, F64)> {
  var spots = Map<Hand, (F64, F64)>()
  for worker in workers.sorted_by(it => it.position != it.came_from) {
    spots[worker.hand] = clear_of(spots.values(), mid_stride(worker, fraction))
  }

  spots
}

pub view Figures() {
  live workers = console.station.crew.workers
  live spots = side_by_side(@workers, timer.minute_fraction)

  // The routes come first, so that none is drawn across a letter.
  for worker in @workers key worker.hand {
    if worker.duty is not none {
      <path class="route" data-hand={worker.hand.name} d={route(worker)}/>
    }
  }
  for worker in @workers key worker.hand {
    <Figure worker={worker} at={@spots.get(worker.hand) else panic("everyone has a spot")}/>
  }
}

view Figure(worker: Worker, at: (F64, F64)) {
  live is_working = worker.duty is not none and worker.position == worker.destination()

  <g class="worker" class.busy={@is_working and timer.is_running} data-hand={worker.hand.name}>
    <g class="figure" transform="translate({at.0} {at.1})">
      <ellipse class="cast" cy="13" rx="15" ry="5"/>
      if @is_working and worker.job() is some(:turn(_)) {
        <path class="rake" d="M11 4L20 -44m-10 -2l20 4m-20 -4v-5m7 6v-5m6 6v-5m7 7v-5"/>
      }
      <path class="shirt" d="M-13 13v-10a13 13 0 0 1 26 0v10z"/>
      <circle class="head" cy="-15" r="8"/>
      <path class="hat" d="M-15 -18q15 -17 30 0q-15 4 -30 0z"/>
      <text y="9">{worker.hand.label.first_bytes(1)}</text>
      if @is_working and worker.job() is some(:measure(_)) {
        <rect class="meter" x="9" y="-12" width="12" height="17" rx="2"/>
      }
    </g>
  </g>
}
