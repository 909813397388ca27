// The label that stands over a lot on the map. Pressing it, or the coffee, opens the lot's record.
import ../console
import ../panel { Subject }
import ../rules/lot { Lot }
import ../rules/yard { Plot }
import ./beds { half_depth, section_width }
import ./scenery { scale }

pub view LotTag(lot: Lot, plot: Plot) {
  live half_width = plot.size * section_width / 2
  live estimate = console.station.estimate(lot.tag)
  live is_selected =
    panel.subject == Subject.lot(lot.tag) or panel.subject == Subject.trial(lot.tag.trial)
  live turning_due = min(1.0, F64(lot.minutes_unturned) / F64(lot.tag.protocol().turn_every))

  <g
    class="lot-tag"
    class.selected={@is_selected}
    class.ready={lot.can_be_cleared(console.station.now)}
    class.wide={plot.size > 1}
    data-lot={lot.tag.label()}
    transform="translate({plot.west() * scale + @half_width} {plot.bed.y * scale - half_depth})"
    role="button"
    tabindex="0"
    aria-label="{lot.tag.label()} on {plot.label()}"
    on.click={panel.open(:lot(lot.tag))}
    on.keydown.enter.prevent={panel.open(:lot(lot.tag))}
    on.keydown.space.prevent={panel.open(:lot(lot.tag))}
  >
    <rect class="outline" x={-@half_width} width={2 * @half_width} height={2 * half_depth} rx="4"/>
    <path
      class="card"
      d="M-22 -54h44q6 0 6 6v34q0 6 -6 6h-16l-6 8l-6 -8h-16q-6 0 -6 -6v-34q0 -6 6 -6z"
    />
    <text class="name" y="-37"><LotName label={lot.tag.label()} plot={plot}/></text>
    <text class="estimate" y="-20">"≈{@estimate.percent.to_fixed(0)}%"</text>
    <path class="track" d="M-20 -13h40"/>
    <path
      class="turning"
      class.due={@turning_due == 1.0}
      d="M-20 -13h{(40.0 * @turning_due).round()}"
    />
    if not lot.wet_minutes.is_empty() {
      <path class="drop" d="M-24 -64q-7 9 -7 13a7 7 0 0 0 14 0q0 -4 -7 -13z"/>
    }
    if not lot.missed_turns.is_empty() {
      <circle class="missed" cx="23" cy="-55" r="9"/>
      <text class="missed-count" x="23" y="-51">"{lot.missed_turns.size}"</text>
    }
  </g>
}

// On a phone, one section has room for only the number.
pub view LotName(label: Str, plot: Plot) {
  <tspan class.spare={plot.size == 1}>{label[..1]}</tspan>{label[1..]}
}
