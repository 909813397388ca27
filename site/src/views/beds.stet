// The beds on the map, with the coffee on them and the sheets over them.
import ../console
import ../rules/lot { Lot }
import ../rules/trials { Process }
import ../rules/yard { Bed, Plot }
import ./scenery { scale }

pub const half_depth = 34
pub const section_width = yard.section_length * scale
const bed_width = yard.bed_length * scale

pub view BedFrame(bed: Bed) {
  <g transform="translate({bed.west * scale} {bed.y * scale - half_depth})">
    <rect class="cast" x="1" y="5" width={bed_width + 7} height={2 * half_depth + 4} rx="3"/>
    <rect class="frame" width={bed_width} height={2 * half_depth} fill="url(#mesh)"/>
    for section in 1..yard.sections_per_bed {
      <path class="divider" d="M{section * section_width} 0v{2 * half_depth}"/>
    }
  </g>
}

pub view BedLetter(bed: Bed) {
  <text class="letter" x={bed.west * scale - 21} y={bed.y * scale + 8}>{bed.label}</text>
}

// Coffee changes color as it dries. This goes by the estimate, as everything on the map does.
fn coffee_color(process: Process, percent: F64) -> (Int, Int, Int) {
  wetness = ((percent - 10.0) / (process.fresh_moisture - 10.0)).clamp(0.0, 1.0)
  (dry, wet) = match process {
    :washed => ((45, 58, 80), (50, 36, 58))
    :honey => ((26, 58, 42), (40, 78, 55))
    :natural => ((14, 38, 20), (0, 68, 42))
  }

  (blend(dry.0, wet.0, wetness), blend(dry.1, wet.1, wetness), blend(dry.2, wet.2, wetness))
}

fn blend(from: Int, to: Int, share: F64) -> Int {
  from + (F64(to - from) * share).to_int_clamped(-360, 360)
}

// The rake's furrows fade as the next turning comes due.
pub view Layer(lot: Lot, plot: Plot) {
  live color = coffee_color(lot.tag.protocol().process, console.station.estimate(lot.tag).percent)
  live width = plot.size * section_width - 6
  live freshness = max(0.0, F64(lot.minutes_to_turning()) / F64(lot.tag.protocol().turn_every))

  <g
    class="layer"
    data-lot={lot.tag.label()}
    transform="translate({plot.west() * scale + 3} {plot.bed.y * scale - half_depth + 3})"
  >
    <rect
      width={@width}
      height={2 * half_depth - 6}
      rx="3"
      fill="hsl({@color.0} {@color.1}% {@color.2}%)"
    />
    <rect width={@width} height={2 * half_depth - 6} rx="3" fill="url(#beans)"/>
    <g class="furrows" opacity={@freshness.to_fixed(1)}>
      for row in 1..5 { <path d="M6 {row * 12 + 1}h{@width - 12}"/> }
    </g>
  </g>
}

// How much of a bed its sheet covers, which is only part while someone is pulling it.
fn sheet_extent(bed: Bed) -> F64 {
  crew = console.station.crew
  if console.station.covered.has(bed) {
    1.0 - (crew.worker_on(:uncover(bed))?.progress() else 0.0)
  } else {
    crew.worker_on(:cover(bed))?.progress() else 0.0
  }
}

pub view Sheet(bed: Bed) {
  live extent = sheet_extent(bed)

  <g
    class="sheet"
    class.on={console.station.covered.has(bed)}
    data-bed={bed.label}
    transform="translate({bed.west * scale - 5} {bed.y * scale - half_depth - 5})"
  >
    <g class="cloth" style.transform="scaleX({@extent})">
      <rect width={bed_width + 10} height={2 * half_depth + 10} rx="5"/>
      <path d="M0 39h250M44 0l8 39l-6 39M122 0l-6 39l7 39M196 0l7 39l-8 39"/>
    </g>
    <rect class="roll" x="-3" width="8" height={2 * half_depth + 10} rx="4"/>
  </g>
}
