// While a lot is waiting, the map's free sections can be picked for it. The harvest card's list of
// places does the same job for a keyboard.
import ../console
import ../rules/yard { Bed, Plot }
import ../spreading
import ./beds { half_depth, section_width }
import ./lot_tag { LotName }
import ./scenery { scale }

pub view FreeSections(label: Str) {
  live free = yard.plots_of_size(1).filter(plot => console.station.register.is_free(plot))

  for section in @free key section.label() {
    <rect
      class="free"
      role="presentation"
      data-section={section.label()}
      x={section.west() * scale + 3}
      y={section.bed.y * scale - half_depth + 3}
      width={section_width - 6}
      height={2 * half_depth - 6}
      on.click={spreading.choose_section(section.bed, section.first)}
    />
  }
  if spreading.plot is some(plot) {
    <g
      class="preview"
      transform="translate({plot.west() * scale} {plot.bed.y * scale - half_depth})"
    >
      <rect width={plot.size * section_width} height={2 * half_depth} rx="4"/>
      <text x={plot.size * section_width / 2} y={half_depth + 7}>
        <LotName label={label} plot={plot}/>"?"
      </text>
    </g>
  }
}
