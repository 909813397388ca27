import ./handling { Tally }
import ./moisture { reading_of }
import ./trials { Arm, Tag }
import ./yard { Bed, Plot, SectionCount }

fn spread(trial: Trial, arm: Arm, bed: Bed = :b, size: SectionCount = 2, at: Int = 0) -> Handling {
  plot = Plot { bed, first: 0, size }
  Handling { lot: Lot { tag: Tag { trial, arm }, stage: :drying(Spread { plot, minute: at }) } }
}

const control = spread(:variety, :control)
const treatment = spread(:variety, :treatment, bed: :e)

fn faults(one: Handling, other: Handling) -> List<Text> {
  comparison = compare(one, other) else panic("both lots are spread")
  unsound = comparison.checks.filter(check => check.verdict() != :sound)
  unsound.map(check => "{check.aspect.name} {check.verdict().name}")
}

fn rained_on(take handling: Handling, from: Int, minutes: Int) -> Handling {
  handling.lot.wet_minutes = List.filled_by(minutes, i => from + i)
  handling
}

fn neglected(take handling: Handling, turns: Int) -> Handling {
  handling.lot.missed_turns = List.filled(turns, 0)
  handling
}

test "lots that were handled alike are sound, and one in sacks can't be compared" {
  expect compare(control, treatment)?.verdict() == Verdict.sound
  expect compare(control, Handling { lot: Lot { ..treatment.lot, stage: :in_sacks } }) is none
}

test "rain is even only if both lots were out in the same minutes of it" {
  expect faults(rained_on(control, 0, 30), rained_on(treatment, 0, 30)).is_empty()
  expect faults(control, rained_on(treatment, 0, 9)) == ["rain doubtful"]
  expect faults(rained_on(control, 0, 10), treatment) == ["rain spoiled"]
  expect faults(rained_on(control, 0, 5), rained_on(treatment, 900, 5)) == ["rain spoiled"]
}

test "it's the difference in missed turnings that counts" {
  expect faults(neglected(control, 6), neglected(treatment, 5)).is_empty()
  expect faults(neglected(control, 1), neglected(treatment, 3)) == ["turning doubtful"]
  expect faults(neglected(control, 4), treatment) == ["turning spoiled"]
}

test "depth and the net have to differ in their own trials, and only there" {
  expect faults(control, spread(:variety, :treatment, bed: :g, size: 1))
    == ["depth spoiled", "net spoiled"]

  thin = spread(:washed_depth, :control, size: 3)
  expect faults(thin, spread(:washed_depth, :treatment, size: 1)).is_empty()
  expect faults(thin, spread(:washed_depth, :treatment, size: 3)) == ["depth spoiled"]

  (open, netted) = (spread(:washed_shade, :control), spread(:washed_shade, :treatment, bed: :g))
  expect faults(open, netted).is_empty()
  expect faults(open, spread(:washed_shade, :treatment)) == ["net spoiled"]
  expect faults(spread(:washed_shade, :control, bed: :h), netted) == ["net spoiled"]
}

test "lost sun and a late start count, and the worst check decides" {
  shaded = Handling { ..control, tally: Tally { under_trees: 360.0, under_sheets: 300 } }
  late = spread(:variety, :treatment, at: 60)
  expect faults(shaded, late) == ["trees doubtful", "sheets spoiled", "start doubtful"]
  expect compare(shaded, late)?.verdict() == Verdict.spoiled
  expect compare(shaded, late)?.summary() == "Confounded by uneven covering"
  expect compare(control, late)?.summary() == "Weakened by a late start"
  expect compare(control, late)?.verdict() == Verdict.doubtful
}

test "drying time runs from the spreading to the first dry reading" {
  var record = spread(:variety, :control, at: 100).lot
  record.readings.push(reading_of(record.tag, 121, minute: 400))
  expect drying_time(record) is none
  record.readings += [
    reading_of(record.tag, 120, minute: 700),
    reading_of(record.tag, 110, minute: 900),
  ]
  expect drying_time(record) == 600
}
