type Harm = Int where 0 <= it <= 200

fn outline(steps: [Step]) -> List<Text> {
  steps.map(it => "{it.trip.bed.label} {it.trip.hand.label} {it.trip.meters} m, at {it.done_at}")
}

test "a near bed goes ahead of a far one, unless the far one has much more to lose" {
  // From the store, G is 23 m away and C is 91 m. With the covering, that's 83 against 151.
  expect plan(Crew(), [Risk { bed: :c, harm: 18 }, Risk { bed: :g, harm: 10 }], 0)[0].trip.bed == :g
  expect plan(Crew(), [Risk { bed: :c, harm: 19 }, Risk { bed: :g, harm: 10 }], 0)[0].trip.bed == :c
}

test "the fourth bed waits for whoever finishes first" {
  risks = [Bed.b, :e, :g, :h].map(bed => Risk { bed, harm: 10 })
  expect outline(plan(Crew(), risks, 100)) == [
    "G Chaltu 23 m, at 109",
    "E Tolosa 45 m, at 111",
    "H Almaz 63 m, at 113",
    "B Chaltu 68 m, at 122",
  ]
}

test "a worker who's sent to a bed keeps it in the plan" {
  var crew = Crew()
  crew.send(:almaz, covering(:c))
  expect outline(plan(crew, [Risk { bed: :g, harm: 50 }, Risk { bed: :c, harm: 1 }], 0))
    == ["C Almaz 99 m, at 16", "G Chaltu 23 m, at 9"]
}

test "a plan lists each bed at risk once" (harms: Map<Bed, Harm>) {
  steps = plan(Crew(), harms.map((bed, harm) => Risk { bed, harm }), 0)
  expect steps.map(step => Int(step.trip.bed)).sorted()
    == harms.keys().map(bed => Int(bed)).sorted()
}
