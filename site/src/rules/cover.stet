// The order in which beds are covered when there isn't time to spare.
import ./crew { Chore, Crew, Hand, meters_a_minute, only_idle_hands_changed }
import ./yard { Bed }

const minutes_to_cover = 6

pub fn covering(bed: Bed) -> Chore {
  Chore { job: :cover(bed), place: bed.stand(), minutes: minutes_to_cover }
}

// An open bed, and how much rain would harm what's on it.
pub data Risk { bed: Bed, harm: Size }

// One worker's trip to cover a bed.
pub data Trip { bed: Bed, harm: Size, hand: Hand, meters: Size }

// The time that a trip takes, counted as the meters that could be walked in it.
fn Trip.effort(self) -> Int { @meters + minutes_to_cover * meters_a_minute }

// The trip that prevents the most harm for each minute that it takes.
fn most_urgent(trips: [Trip]) -> Trip? {
  claim (result is none) == trips.is_empty()
  claim if result is some(best) {
    trips.has(best)
      and every other in trips { other.harm * best.effort() <= best.harm * other.effort() }
  }

  // Nobody is sent past a bed that has more to lose.
  claim if result is some(best) {
    not any other in trips { other.harm > best.harm and other.meters <= best.meters }
  }

  var best = try trips.first()
  for trip in trips {
    if trip.harm * best.effort() > best.harm * trip.effort() { best = trip }
  }

  best
}

fn trip_by_nearest(crew: Crew, risk: Risk) -> Trip? {
  claim if result is some(trip) { trip.bed == risk.bed and crew.worker(trip.hand).duty is none }

  worker = try crew.nearest_idle(risk.bed.stand())
  Trip {
    bed: risk.bed,
    harm: risk.harm,
    hand: worker.hand,
    meters: worker.meters_to(risk.bed.stand()),
  }
}

// Sends the idle workers to the most urgent beds that nobody is covering yet.
pub fn dispatch(edit crew: Crew, risks: [Risk]) -> ignorable List<Trip> {
  claim only_idle_hands_changed(old crew, crew)

  var sent = List<Trip>()
  loop {
    waiting = risks.filter(risk => crew.worker_on(:cover(risk.bed)) is none)
    trip = most_urgent(waiting.filter_map(risk => trip_by_nearest(crew, risk))) else return sent
    crew.send(trip.hand, covering(trip.bed))
    sent.push(trip)
  }
}

pub data Step { trip: Trip, done_at: Int }

// What will happen if the crew goes on covering until every bed is safe. This rehearses it with
// the same code that sends the real crew, so the times that it gives are the ones to expect. Later
// beds can still swap places if their harm changes meanwhile, as it does in the rain.
pub fn plan(take crew: Crew, take risks: List<Risk>, now: Int) -> List<Step> {
  var trips = risks.filter_map(risk => trip_under_way(crew, risk))
  trips.sort_by(trip => -trip.harm)

  var done_at = Map<Bed, Int>(), minute = now
  while not risks.is_empty() {
    trips.append(dispatch(edit crew, risks))
    minute += 1
    for finished in crew.pass_minute() {
      :cover(bed) = finished.job else continue
      done_at[bed] = minute
      risks.retain(risk => risk.bed != bed)
    }
  }

  trips.map(trip => Step { trip, done_at: done_at.get(trip.bed) else panic("a bed was left open") })
}

fn trip_under_way(crew: Crew, risk: Risk) -> Trip? {
  worker = try crew.worker_on(:cover(risk.bed))
  Trip {
    bed: risk.bed,
    harm: risk.harm,
    hand: worker.hand,
    meters: worker.meters_to(risk.bed.stand()),
  }
}
