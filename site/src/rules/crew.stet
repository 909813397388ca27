// The three workers, and how they walk to their jobs and do them.
import ./trials { Tag }
import ./yard { Bed, Point }

pub const meters_a_minute = 10

pub table Hand | label: Str {
  almaz        | "Almaz"
  tolosa       | "Tolosa"
  chaltu       | "Chaltu"
}

pub type Job = turn(Tag) | measure(Tag) | move(Tag) | cover(Bed) | uncover(Bed)

pub fn Job.target(self) -> Text {
  match self {
    :turn(tag) | :measure(tag) | :move(tag) => tag.label()
    :cover(bed) | :uncover(bed) => "bed {bed.label}"
  }
}

pub fn Job.verb(self) -> Str {
  match self {
    :turn(_) => "turn"
    :measure(_) => "measure"
    :move(_) => "move"
    :cover(_) => "cover"
    :uncover(_) => "uncover"
  }
}

// A job, with where it's done and how long it takes once someone is there.
// None is so quick that it's over in the minute in which it's handed out.
// If there's a load to carry, the second half of the work is done where it's carried to.
pub data Chore { job: Job, place: Point, minutes: Int, carry_to: Point? = none } where minutes >= 2

pub data Duty { chore: Chore, minutes_worked: Int = 0 }

fn Duty.has_gathered(self) -> Bool { @minutes_worked >= @chore.minutes / 2 }

// Where the next minute's work has to be done.
fn Duty.place(self) -> Point {
  if @chore.carry_to is some(end) and @has_gathered() { end } else { @chore.place }
}

// `came_from` is where the worker was a minute ago.
pub data Worker { hand: Hand, position: Point, came_from: Point, duty: Duty? = none }

pub fn Worker.job(self) -> Job? { @duty?.chore.job }

// How much of the job in hand is done, from 0 to 1.
pub fn Worker.progress(self) -> F64 {
  duty = @duty else return 0.0
  F64(duty.minutes_worked) / F64(duty.chore.minutes)
}

pub fn Worker.meters_to(self, place: Point) -> Int { yard.walking_distance(@position, place) }

// Someone with nothing to do goes back to wait at the store.
pub fn Worker.destination(self) -> Point { @duty?.place() else resting_place(@hand) }

fn resting_place(hand: Hand) -> Point {
  Point { ..yard.store_door, x: yard.store_door.x + 4 * Int(hand) }
}

pub fn Worker.activity(self) -> Text {
  meters = @meters_to(@destination())
  job = @job() else return if meters == 0 { "Waiting at the store" } else { "Walking back" }
  if job is :move(tag) and @duty is some(duty) and duty.has_gathered() {
    return if meters == 0 {
      "Spreading {tag.label()}"
    } else {
      "Carrying {tag.label()}, {meters} m"
    }
  }

  if meters > 0 { return "Off to {job.verb()} {job.target()}, {meters} m" }
  doing = match job {
    :turn(_) => "Turning"
    :measure(_) => "Measuring"
    :move(_) => "Gathering"
    :cover(_) => "Covering"
    :uncover(_) => "Uncovering"
  }

  "{doing} {job.target()}"
}

// The worker is at the job's place, with only its last minute still to do.
spec fn Worker.is_finishing(self, job: Job) -> Bool {
  duty = @duty else return false
  duty.chore.job == job
    and @position == duty.place()
    and duty.minutes_worked + 1 >= duty.chore.minutes
}

// Returns the job, in the minute that finishes it.
fn Worker.pass_minute(edit self) -> Job? {
  @came_from = @position
  if @position != @destination() {
    @position = yard.walk(@position, @destination(), meters_a_minute)
    return none
  }

  edit duty = try @duty
  duty.minutes_worked += 1
  if duty.minutes_worked < duty.chore.minutes { none } else { @duty.take()?.chore.job }
}

// Two workers can't do the same job, and the station has only one meter. Nor can a lot be turned or
// measured while it's being moved.
fn clash(one: Job, other: Job) -> Bool {
  match (one, other) {
    (:measure(_), :measure(_)) => true
    (:move(moved), :turn(tag) | :measure(tag)) => moved == tag
    (:turn(tag) | :measure(tag), :move(moved)) => moved == tag
    else => one == other
  }
}

pub type Crew { pub readonly workers: List<Worker> }
  claim @workers.size == Hand.all.size
  claim every i, worker in @workers { Int(worker.hand) == i }
  // Nobody else has a job on a lot that someone is moving.
  claim every i, one in @workers {
    every j, other in @workers { i == j or not gets_in_the_way(one.job(), other.job()) }
  }

spec fn gets_in_the_way(one: Job?, other: Job?) -> Bool {
  some(:move(tag)) = one else return false
  other == Job.move(tag) or other == Job.turn(tag) or other == Job.measure(tag)
}

pub spec fn Crew.is_finishing(self, job: Job) -> Bool {
  any worker in @workers { worker.is_finishing(job) }
}

// Nobody has been moved or interrupted, and any new job is starting from its beginning.
pub spec fn only_idle_hands_changed(was: Crew, now: Crew) -> Bool {
  every i, worker in was.workers {
    now.workers[i] == worker or (worker.duty is none and now.workers[i].duty?.minutes_worked == 0)
  }
}

pub fn Crew.new() -> Crew {
  workers = Hand.all.map(hand => Worker {
    hand,
    position: resting_place(hand),
    came_from: resting_place(hand),
  })

  Crew { workers }
}

pub fn Crew.worker(self, hand: Hand) -> read Worker { @workers[Int(hand)] }

pub fn Crew.worker_on(self, job: Job) -> read Worker? {
  @workers.first_where(worker => worker.job() == job)
}

pub fn Crew.has_idle_hands(self) -> Bool { @workers.any(worker => worker.duty is none) }

pub fn Crew.is_resting(self) -> Bool {
  @workers.all(worker => worker.duty is none and worker.position == resting_place(worker.hand))
}

pub fn Crew.nearest_idle(self, place: Point) -> Worker? {
  claim (result is none) == @workers.all(worker => worker.duty is not none)
  claim if result is some(nearest) {
    nearest.duty is none and @workers.has(nearest) and every other in @workers {
      other.duty is not none or nearest.meters_to(place) <= other.meters_to(place)
    }
  }

  @workers.filter(worker => worker.duty is none).min_by(worker => worker.meters_to(place))
}

// Gives each chore in turn to the nearest idle worker, for as long as there is one.
pub fn Crew.share_out(edit self, chores: [Chore]) {
  claim only_idle_hands_changed(old self, self)

  for chore in chores {
    if @workers.any(worker => worker.job() is some(job) and clash(job, chore.job)) { continue }
    nearest = @nearest_idle(chore.place) else return
    @workers[Int(nearest.hand)].duty = Duty { chore }
  }
}

// The worker drops whatever they were doing, and takes over from anyone who had this job.
pub fn Crew.send(edit self, hand: Hand, chore: Chore) {
  claim every i, was in old @workers {
    is_relieved = was.job() is some(job) and clash(job, chore.job)
    was.hand == hand or is_relieved or @workers[i] == was
  }

  // Work on one job never counts toward another.
  claim @worker(hand).duty?.chore == chore
  claim old @worker(hand).job() == chore.job or @worker(hand).duty?.minutes_worked == 0

  worked = if @worker(hand).job() == chore.job { @worker(hand).duty?.minutes_worked } else { none }
  @call_off(job => clash(job, chore.job))
  @workers[Int(hand)].duty = Duty { chore, minutes_worked: worked else 0 }
}

pub fn Crew.call_off(edit self, is_called_off: fn(Job) -> Bool) {
  for edit worker in @workers {
    if worker.job() is some(job) and is_called_off(job) { worker.duty = none }
  }
}

pub data Finished { hand: Hand, job: Job }

pub fn Crew.pass_minute(edit self) -> List<Finished> {
  claim every job: Job {
    result.any(it => it.job == job) == (old self).is_finishing(job)
  }

  var finished = List<Finished>()
  for edit worker in @workers {
    if worker.pass_minute() is some(job) { finished.push(Finished { hand: worker.hand, job }) }
  }

  finished
}
