// The sections on the map that can be picked for a lot, and those that are held for one. The lists
// of places on the desk do the same job for a keyboard.
import ../console
import ../moving
import ../rules/yard { Bed, Plot }
import ../spreading
import ./beds { half_depth, section_width }
import ./lot_tag { LotName }
import ./scenery { scale }

pub view FreeSections(label: Str) {
  live free = yard.plots_of_size(1).filter(plot => console.station.register.is_free(plot))

  <Sections sections={@free} on.pick={spreading.choose_section(value.bed, value.first)}/>
  if spreading.plot is some(plot) { <Preview label={label} plot={plot}/> }
}

// These can include some of the lot's own.
pub view SectionsToMoveTo(label: Str) {
  live offered =
    yard.plots_of_size(1).filter(section => moving.plots.any(plot => plot.overlaps(section)))

  <g class="to-move-to">
    <Sections sections={@offered} on.pick={moving.choose_section(value.bed, value.first)}/>
  </g>
  if moving.plot is some(plot) { <Preview label={label} plot={plot}/> }
}

view Sections(sections: List<Plot>, on.pick: Plot) {
  for section in sections key section.label() {
    <rect
      class="free"
      role="presentation"
      data-section={section.label()}
      x={section.west() * scale + 3}
      y={section.bed.y * scale - half_depth + 3}
      width={section_width - 6}
      height={2 * half_depth - 6}
      on.click={on.pick(section)}
    />
  }
}

view Preview(label: Str, plot: Plot) {
  <g class="preview" transform="translate({plot.west() * scale} {plot.bed.y * scale - half_depth})">
    <rect width={plot.size * section_width} height={2 * half_depth} rx="4"/>
    <text x={plot.size * section_width / 2} y={half_depth + 7}>
      <LotName label={label} plot={plot}/>"?"
    </text>
  </g>
}

pub view HeldPlace(label: Str, plot: Plot) {
  live middle = plot.size * section_width / 2

  <g
    class="held"
    role="img"
    aria-label="{plot.label()} is held for {label}"
    transform="translate({plot.west() * scale} {plot.bed.y * scale - half_depth})"
  >
    <rect width={2 * @middle} height={2 * half_depth} rx="4"/>
    <text class="caption" x={@middle} y={half_depth - 6}>"held for"</text>
    <text class="name" x={@middle} y={half_depth + 15}><LotName label={label} plot={plot}/></text>
  </g>
}
