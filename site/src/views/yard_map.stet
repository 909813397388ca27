// The yard, seen from above.
import ../console
import ../moving
import ../rules/yard { Bed }
import ../spreading
import ./beds { BedFrame, BedLetter, Layer, Sheet, half_depth }
import ./figures { Figures }
import ./free_sections { FreeSections, HeldPlace, SectionsToMoveTo }
import ./lot_tag { LotTag }
import ./scenery { Ground, Patterns, ShadeNet, Store, Trees, map_height, map_width, scale }
import ./sky { Weather }

pub view YardMap() {
  live lots = console.station.register.lots

  <svg viewBox="0 0 {map_width} {map_height}" role="group" aria-label="The drying yard">
    <Patterns/>
    <Ground/>
    <Store
      sacks={@lots.count(lot => lot.stage is :in_sacks)}
      stored={@lots.count(lot => lot.stage is :stored(_, _))}
    />
    for bed in Bed.all { <BedFrame bed={bed}/> }
    for lot in @lots key lot.tag.index() {
      if lot.plot() is some(plot) { <Layer lot={lot} plot={plot}/> }
    }
    for bed in Bed.all { <Sheet bed={bed}/> }
    <ShadeNet/>
    if spreading.tag is some(tag) and moving.tag is none { <FreeSections label={tag.label()}/> }
    <Trees minute={console.station.now} cloud={console.station.cloud()}/>
    <Weather/>
    for bed in Bed.all { <BedLetter bed={bed}/> }
    <Figures/>
    for lot in @lots key lot.tag.index() {
      if lot.plot() is some(plot) { <LotTag lot={lot} plot={plot}/> }
    }

    // These can take in a lot's own sections, so they go over its outline.
    for tag, plot in console.station.register.held key tag.index() {
      <HeldPlace label={tag.label()} plot={plot}/>
    }
    if moving.tag is some(tag) { <SectionsToMoveTo label={tag.label()}/> }
    for i, step in console.cover_plan key step.trip.bed { <Rank bed={step.trip.bed} rank={i + 1}/> }
  </svg>
}

// A bed's place in the order of covering.
view Rank(bed: Bed, rank: Int) {
  <g
    class="map-rank"
    data-bed={bed.label}
    transform="translate({bed.west * scale - 21} {bed.y * scale - half_depth})"
  >
    <circle r="15"/>
    <text y="6">"{rank}"</text>
  </g>
}
