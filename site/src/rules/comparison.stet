// Whether a trial's two lots were handled alike enough for their difference to mean anything.
import ./clock
import ./handling { Handling, without_later_mishaps }
import ./lot { Lot, Spread }
import ./trials { Factor, Trial, depth_text }
import ./yard { Plot }

pub table Verdict | label: Str {
  sound           | "Sound"
  doubtful        | "Doubtful"
  spoiled         | "Spoiled"
}

// The gap between the two lots that makes a comparison doubtful, and the gap that spoils it.
pub table Aspect | label: Str        | fault: Str                 | doubtful_at: Int | spoiled_at: Int {
  rain           | "Rain"            | "uneven wetting"           | 1                | 10
  turning        | "Missed turnings" | "uneven turning"           | 2                | 4
  extra_turning  | "Extra turnings"  | "extra turning"            | 4                | 8
  depth          | "Layer depth"     | "the wrong depth"          | 1                | 1
  net            | "Shade net"       | "the wrong bed"            | 1                | 1
  trees          | "Tree shade"      | "uneven tree shade"        | 6 * clock.hour   | 15 * clock.hour
  sheets         | "Under a sheet"   | "uneven covering"          | 2 * clock.hour   | 5 * clock.hour
  night          | "Open at night"   | "uneven covering at night" | 12 * clock.hour  | 30 * clock.hour
  start          | "Spread"          | "a late start"             | 1 * clock.hour   | 4 * clock.hour
}

// `control` and `treatment` say in words what each lot got.
pub data Check { aspect: Aspect, gap: Int, control: Text, treatment: Text }

pub fn Check.verdict(self) -> Verdict {
  if @gap >= @aspect.spoiled_at { return :spoiled }
  if @gap >= @aspect.doubtful_at { :doubtful } else { :sound }
}

// The first minute in which an aspect's gap was at its spoiling limit.
pub data Spoiling { aspect: Aspect, minute: Int }

pub data Comparison {
  trial: Trial,
  checks: List<Check>,
  spoilings: List<Spoiling> = [],
  is_final: Bool = false,
}

// A comparison is only as good as its worst check, and closing a gap doesn't undo a spoiling.
pub fn Comparison.verdict(self) -> Verdict {
  claim (result == :spoiled)
    == (@spoilings.size > 0 or @checks.any(check => check.gap >= check.aspect.spoiled_at))
  claim (result == :sound)
    == (@spoilings.size == 0 and @checks.all(check => check.gap < check.aspect.doubtful_at))

  if not @spoilings.is_empty() { return :spoiled }
  if @checks.any(check => check.verdict() == :spoiled) { return :spoiled }
  if @checks.any(check => check.verdict() == :doubtful) { :doubtful } else { :sound }
}

pub fn Comparison.verdict_on(self, check: Check) -> Verdict {
  if @spoilings.any(it => it.aspect == check.aspect) { :spoiled } else { check.verdict() }
}

pub fn Comparison.spoiled_since(self) -> Int? { @spoilings.first()?.minute }

// Names the faults that decided the verdict.
pub fn Comparison.summary(self) -> Text {
  faults =
    @checks.filter(check => @verdict_on(check) == @verdict()).map(check => check.aspect.fault)
  match @verdict() {
    :sound => "Handled evenly"
    :doubtful => "Weakened by {faults.join(" and ")}"
    :spoiled => "Confounded by {faults.join(" and ")}"
  }
}

spec fn before_result(record: Lot, minutes: [Int]) -> [Int] {
  dry_at = record.measured_dry_at() else return minutes
  minutes.filter(minute => minute < dry_at)
}

// A trial is never called sound if a minute of rain bore on just one of its results, or if two more
// missed turnings bore on one than on the other.
spec fn had_like_mishaps(one: Lot, other: Lot) -> Bool {
  (wet, other_wet) = (before_result(one, one.wet_minutes), before_result(other, other.wet_minutes))
  (every minute in wet { other_wet.has(minute) })
    and (every minute in other_wet { wet.has(minute) })
    and -2
      < before_result(one, one.missed_turns).size - before_result(other, other.missed_turns).size
      < 2
}

pub spec fn fits_records(comparison: Comparison?, one: Lot, other: Lot) -> Bool {
  are_spread = one.spread() is not none and other.spread() is not none
  it = comparison else return not are_spread
  are_spread
    and it.is_final == (one.measured_dry_at() is not none and other.measured_dry_at() is not none)
    and (it.verdict() != :sound or had_like_mishaps(one, other))
}

// If it's spoiled, it has a spoiling to show for that, which will outlast the gap.
pub spec fn Comparison.has_noted_spoiling(self) -> Bool {
  @verdict() != :spoiled or @spoilings.size > 0
}

// Compares two lots by what could have shaped their results, and adds to the spoilings so far.
pub fn judge(
  take control: Handling,
  take treatment: Handling,
  earlier: [Spoiling],
  now: Int,
) -> Comparison? {
  claim fits_records(result, control.lot, treatment.lot)
  claim if result is some(it) {
    it.has_noted_spoiling() and it.spoilings.starts_with(earlier)
  }

  is_final =
    control.lot.measured_dry_at() is not none and treatment.lot.measured_dry_at() is not none
  gaps = try compare(without_later_mishaps(control), without_later_mishaps(treatment))
  at_limit = gaps.checks.filter(check => check.verdict() == :spoiled)
  news = at_limit.filter(check => not earlier.any(it => it.aspect == check.aspect))
  spoilings = earlier + news.map(check => Spoiling { aspect: check.aspect, minute: now })
  Comparison { ..gaps, spoilings, is_final }
}

// The gaps between two lots, over all of this handling. There are none until both have been spread.
pub fn compare(control: Handling, treatment: Handling) -> Comparison? {
  (one, other) = (try control.lot.spread(), try treatment.lot.spread())
  trial = control.lot.tag.trial
  checks: List<Check> = [
    check_rain(control.lot, treatment.lot),
    check_count(:turning, control.lot.missed_turns.size, treatment.lot.missed_turns.size),
    check_count(:extra_turning, extra_turnings(control), extra_turnings(treatment)),
    check_depth(trial.factor, one, other),
    check_net(trial.factor, one, other),
    check_time(:trees, minutes_under_trees(control), minutes_under_trees(treatment)),
    check_time(:sheets, control.tally.under_sheets, treatment.tally.under_sheets),
    check_time(:night, control.tally.open_at_night, treatment.tally.open_at_night),
    check_start(one, other),
  ]

  Comparison { trial, checks }
}

fn extra_turnings(it: Handling) -> Int { it.tally.turned_early / it.lot.tag.protocol().turn_every }

fn minutes_under_trees(it: Handling) -> Int {
  it.tally.under_trees.round().to_int() else panic("a count of minutes is a number")
}

// Rain is even only if it falls on both lots at once, so one shower can't make up for another.
fn check_rain(control: Lot, treatment: Lot) -> Check {
  (one, other) = (control.wet_minutes, treatment.wet_minutes)
  gap = one.count(minute => not other.has(minute)) + other.count(minute => not one.has(minute))
  Check { aspect: :rain, gap, control: time_text(one.size), treatment: time_text(other.size) }
}

fn check_count(aspect: Aspect, one: Int, other: Int) -> Check {
  Check { aspect, gap: (one - other).abs(), control: "{one}", treatment: "{other}" }
}

// In a trial of depth the control has to be the thinner layer, and in any other they have to match.
pub fn has_fair_depths(factor: Factor, control: Plot, treatment: Plot) -> Bool {
  if factor == :depth { control.size > treatment.size } else { control.size == treatment.size }
}

fn check_depth(factor: Factor, control: Spread, treatment: Spread) -> Check {
  (one, other) = (control.plot.size, treatment.plot.size)
  gap = if has_fair_depths(factor, control.plot, treatment.plot) { 0 } else { 1 }
  Check { aspect: :depth, gap, control: depth_text(one), treatment: depth_text(other) }
}

// In a trial of shade only the treatment goes under the net, and in any other they have to match.
pub fn has_fair_nets(factor: Factor, control: Plot, treatment: Plot) -> Bool {
  (one, other) = (control.bed.has_net, treatment.bed.has_net)
  if factor == :shade { other and not one } else { one == other }
}

fn check_net(factor: Factor, control: Spread, treatment: Spread) -> Check {
  (one, other) = (control.plot.bed.has_net, treatment.plot.bed.has_net)
  gap = if has_fair_nets(factor, control.plot, treatment.plot) { 0 } else { 1 }
  Check { aspect: :net, gap, control: yes_or_no(one), treatment: yes_or_no(other) }
}

fn check_time(aspect: Aspect, one: Int, other: Int) -> Check {
  Check { aspect, gap: (one - other).abs(), control: time_text(one), treatment: time_text(other) }
}

fn check_start(control: Spread, treatment: Spread) -> Check {
  Check {
    aspect: :start,
    gap: (control.minute - treatment.minute).abs(),
    control: clock.date_text(control.minute),
    treatment: clock.date_text(treatment.minute),
  }
}

fn time_text(minutes: Int) -> Text {
  if minutes == 0 { "None" } else { clock.span_text(minutes) }
}

fn yes_or_no(is_so: Bool) -> Text {
  if is_so { "Yes" } else { "No" }
}

// What a trial measures: the time from spreading until the meter first showed 12.0% or less.
pub fn drying_time(record: Lot) -> Int? {
  (try record.measured_dry_at()) - (try record.spread()).minute
}
