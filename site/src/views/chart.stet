// A chart of moisture against time, for one lot or for both lots of a trial.
import ../console
import ../rules/batch { Sample }
import ../rules/clock
import ../rules/lot
import ../rules/trials { Tag }

const left = 32.0
const right = 334.0
const top = 8.0
const bottom = 138.0

const driest_shown = 7.5
const wettest_shown = 66.0
const fewest_days = 4

// The whole days that a chart spans.
data Days { first: Int, last: Int }

fn days_for(tags: [Tag]) -> Days? {
  histories = tags.map(tag => console.station.batches[tag.index()].samples)
  first = clock.day_of(try histories.filter_map(samples => samples.first()?.minute).min())
  last = clock.day_of(try histories.filter_map(samples => samples.last()?.minute).max())
  Days { first, last: max(last, first + fewest_days - 1) }
}

fn Days.x(self, minute: Int) -> F64 {
  share = F64(minute - clock.at(@first, 0)) / F64((@last - @first + 1) * clock.day)
  to_tenths(left + share * (right - left))
}

// The scale is logarithmic, which gives room to the narrow range that matters most.
fn y(percent: F64) -> F64 {
  share = (percent.clamp(driest_shown, wettest_shown) / driest_shown).ln()
    / (wettest_shown / driest_shown).ln()
  to_tenths(bottom - share * (bottom - top))
}

fn to_tenths(position: F64) -> F64 { (position * 10.0).round() / 10.0 }

fn Days.points(self, samples: [Sample], percent: fn(Sample) -> F64) -> Text {
  samples.map(sample => "{@x(sample.minute)},{y(percent(sample))}").join(" ")
}

pub view Chart(tags: List<Tag>) {
  live span = days_for(tags)

  if @span is some(days) {
    <svg
      class="chart"
      viewBox="0 0 340 156"
      role="img"
      aria-label="The moisture of {tags.map(tag => tag.label()).join(" and ")}, day by day"
    >
      <Axes days={days}/>
      for tag in tags key tag.index() {
        <Curve tag={tag} days={days} is_alone={tags.size == 1}/>
      }
    </svg>
  }
}

view Axes(days: Days) {
  live (wettest, driest) = (y(F64(lot.wettest_tenths) / 10.0), y(F64(lot.driest_tenths) / 10.0))

  <rect
    class="range"
    x={left}
    y={@wettest}
    width={right - left}
    height={to_tenths(@driest - @wettest)}
  />
  for percent in [10, 12, 20, 30, 50] {
    <path class="grid" d="M{left} {y(F64(percent))}H{right}"/>
    <text class="percent" x={left - 4.0} y={y(F64(percent)) + 3.5}>"{percent}%"</text>
  }
  <text class="percent" x={left - 4.0} y={bottom + 14.0}>"Day"</text>
  for day in days.first..=days.last {
    <path class="grid" d="M{days.x(clock.at(day, 0))} {top}V{bottom}"/>
    <text class="day" x={days.x(clock.at(day, 12))} y={bottom + 14.0}>"{day}"</text>
  }
}

view Curve(tag: Tag, days: Days, is_alone: Bool) {
  live record = console.station.register.lot(tag)
  live samples = console.station.batches[tag.index()].samples
  live estimated = days.points(@samples, it => it.estimate.percent)

  // Each lot's mishaps have a row of their own along the top.
  live row = top + 4.0 + if is_alone { 0.0 } else { 9.0 * F64(Int(tag.arm)) }

  <g data-arm={tag.arm.name}>
    if is_alone {
      upper = days.points(@samples, it => it.estimate.percent + it.estimate.margin)
      lower = days.points(@samples.reversed(), it => it.estimate.percent - it.estimate.margin)
      <polygon class="margin" points="{upper} {lower}"/>
    }
    if is_alone and console.station.is_over() {
      <polyline class="truth" points={days.points(@samples, it => it.true_percent)}/>
    }
    <polyline class="estimate" points={@estimated}/>
    for i, reading in @record.readings key i {
      <circle class="reading" cx={days.x(reading.minute)} cy={y(reading.percent())} r="3"/>
    }
    for wetting in @record.wettings() key wetting.from {
      <path
        class="wetting"
        d="M{days.x(wetting.from)} {@row - 5.0}q-3.5 4.5 -3.5 6.5a3.5 3.5 0 0 0 7 0q0 -2 -3.5 -6.5z"
      />
    }
    for minute in @record.missed_turns {
      <path class="missed" d="M{days.x(minute)} {@row}m-2.5 -2.5l5 5m0 -5l-5 5"/>
    }
  </g>
}

pub view Legend() {
  <ul class="legend">
    <li class="measured">"measured"</li>
    <li class="estimated">"estimated"</li>
    <li class="wet">"rain"</li>
    <li class="unturned">"missed turning"</li>
  </ul>
}
