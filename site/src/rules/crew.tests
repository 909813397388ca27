fn covering(bed: Bed) -> Chore { Chore { job: :cover(bed), place: bed.stand(), minutes: 2 } }

fn measuring(index: Int) -> Chore {
  Chore { job: :measure(Tag.from_index(index)), place: Bed.a.stand(), minutes: 5 }
}

fn jobs(crew: Crew) -> List<Job?> { crew.workers.map(worker => worker.job()) }

test "a job takes the walk, and then its own time" {
  var crew = Crew()
  crew.send(:almaz, covering(:g))  // That's 31 m, or four minutes, from where she rests.
  for _ in 0..5 { expect crew.pass_minute().is_empty() }
  expect crew.pass_minute() == [Finished { hand: :almaz, job: :cover(:g) }]
  expect jobs(crew) == [none, none, none]
}

test "the first chores go to the nearest idle workers, and the rest wait" {
  var crew = Crew()
  crew.share_out([Bed.g, :g, :h, :e, :a].map(covering))
  expect jobs(crew) == [Job.cover(:e), Job.cover(:h), Job.cover(:g)]
}

test "only one worker has the meter, and an order hands it over" {
  var crew = Crew()
  crew.share_out([measuring(0), measuring(1)])
  expect jobs(crew) == [none, none, measuring(0).job]
  crew.send(:almaz, measuring(1))
  expect jobs(crew) == [measuring(1).job, none, none]
}

test "giving the same order twice loses no work" {
  var crew = Crew()
  crew.send(:almaz, covering(:g))
  for _ in 0..5 { _ = crew.pass_minute() }
  crew.send(:almaz, covering(:g))
  expect crew.pass_minute().size == 1
}
