test "a walk to the next row goes round the end of the bed" {
  // It's 16 m east to the lane, 18 m south, and 16 m back west.
  expect walking_distance(Bed.a.stand(), Bed.d.stand()) == 50
  expect walk(Bed.a.stand(), Bed.d.stand(), 20) == Point { x: west_lane, y: 20 }
  expect walking_distance(Bed.a.stand(), Bed.c.stand()) == 64
}

test "each meter walked is a meter less to go, and never inside a bed" (from: Plot, to: Plot) {
  distance = walking_distance(from.stand(), to.stand())
  for meters in 0..=distance {
    here = walk(from.stand(), to.stand(), meters)
    expect walking_distance(here, to.stand()) == distance - meters
    expect not Bed.all.any(bed => bed.y == here.y and 0 <= here.x - bed.west <= bed_length)
  }

  expect walk(from.stand(), to.stand(), distance + 5) == to.stand()
}

test "plots are listed and named" {
  expect plots_of_size(3)[..3].map(plot => plot.label()) == ["A1–3", "A2–4", "B1–3"]
  expect plots_of_size(1).size == 32
  expect Plot { bed: :h, first: 3, size: 1 }.label() == "H4"
}
