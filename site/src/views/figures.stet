// The workers on the map.
import ../console
import ../rules/crew { Worker, meters_a_minute }
import ../rules/yard { Point }
import ./scenery { scale }

// Where to draw a worker who's partway through the latest minute's walk.
fn mid_stride(worker: Worker, fraction: F64) -> (F64, F64) {
  meters = fraction * F64(meters_a_minute)
  whole = meters.floor().to_int_clamped(0, meters_a_minute)
  behind = yard.walk(worker.came_from, worker.position, whole)
  ahead = yard.walk(behind, worker.position, 1)
  (between(behind.x, ahead.x, meters - F64(whole)), between(behind.y, ahead.y, meters - F64(whole)))
}

fn between(from: Int, to: Int, share: F64) -> F64 {
  ((F64(from) + F64(to - from) * share) * F64(scale)).round()
}

// A dotted line along the paths, to wherever the worker is going.
fn route(worker: Worker) -> Text {
  var here = worker.position, line = "M{spot(here)}"
  while here != worker.destination() {
    here = yard.walk(here, worker.destination(), 1)
    line.add("L{spot(here)}")
  }

  line
}

fn spot(point: Point) -> Text { "{point.x * scale} {point.y * scale}" }

pub view Figure(worker: Worker) {
  live at = mid_stride(worker, console.minute_fraction)
  live line = route(worker)
  live is_working = worker.duty is not none and worker.position == worker.destination()

  // Each stands a little to one side, so that two at the same bed can both be seen.
  live side = 12 * (Int(worker.hand) - 1)

  <g class="worker" class.busy={@is_working and console.is_running} data-hand={worker.hand.name}>
    if worker.duty is not none { <path class="route" d={@line}/> }
    <g class="figure" transform="translate({@at.0 + F64(@side)} {@at.1})">
      <ellipse class="cast" cy="13" rx="15" ry="5"/>
      if @is_working and worker.job() is some(:turn(_)) {
        <path class="rake" d="M11 4L20 -44m-10 -2l20 4m-20 -4v-5m7 6v-5m6 6v-5m7 7v-5"/>
      }
      <path class="shirt" d="M-13 13v-10a13 13 0 0 1 26 0v10z"/>
      <circle class="head" cy="-15" r="8"/>
      <path class="hat" d="M-15 -18q15 -17 30 0q-15 4 -30 0z"/>
      <text y="9">{worker.hand.label.first_bytes(1)}</text>
      if @is_working and worker.job() is some(:measure(_)) {
        <rect class="meter" x="12" y="-12" width="12" height="17" rx="2"/>
      }
    </g>
  </g>
}
