// The lots that are waiting in sacks, and the form that spreads one of them.
import icons { Icon }
import ../console
import ../rules/placing
import ../rules/trials { Tag, depth_text }
import ../rules/yard { Plot, SectionCount }
import ../spreading
import ./clicks { is_first_click }
import ./place_list { PlaceList }

const sizes: List<SectionCount> = [4, 3, 2, 1]

pub view HarvestCard(tag: Tag, size: SectionCount) {
  live protocol = tag.protocol()
  live plots = placing.free_plots(console.station.register, size)

  <section class="panel card-stack" id="harvest" aria-label="New harvest">
    <header>
      <h2><Icon name={icons.sprout}/>"New harvest"</h2>
      <div class="segmented" role="group" aria-label="Waiting lots">
        for other in spreading.waiting key other.index() {
          <button
            aria-label="Choose {other.label()}"
            aria-pressed={other == tag}
            on.click={spreading.choose_lot(other)}
          >
            {other.label()}
          </button>
        }
      </div>
    </header>
    <p id="protocol">
      <strong>{tag.label()}</strong>
      " is {trials.lot_kilograms} kg of {@protocol.process.name} coffee for “{tag.trial.title}”. Its protocol is "
      <strong>
        "{depth_text(@protocol.sections)} deep, {if @protocol.is_netted { "under the net" } else { "in open sun" }}"
      </strong>
      "."
    </p>
    <div class="field">
      <span>"Depth"</span>
      <div class="segmented" role="group" aria-label="Depth">
        for sections in sizes {
          <button aria-pressed={sections == size} on.click={spreading.choose_size(sections)}>
            {depth_text(sections)}
          </button>
        }
      </div>
    </div>
    if spreading.plot is some(plot) {
      <Placement tag={tag} plot={plot} plots={@plots}/>
    } else {
      <p class="alert warning">
        "No bed has room for this layer. Spread it deeper, or wait until a lot has been cleared."
      </p>
    }
  </section>
}

view Placement(tag: Tag, plot: Plot, plots: List<Plot>) {
  live cautions = placing.cautions(console.station.register, tag, plot)

  <div class="field">
    <span>"Place"</span>
    <PlaceList name="Place" plot={plot} plots={plots} on.choose={spreading.choose_plot(value)}/>
  </div>
  <small>"Or pick a free section on the map. A lot can be moved later, at the same depth."</small>
  for caution in @cautions { <p class="alert warning">{caution}</p> }
  if console.station.sky() == :raining and not console.station.covered.has(plot.bed) {
    <p class="alert danger">"It's raining on this bed."</p>
  }

  <button class="primary" on.click={if is_first_click(event) { spreading.spread() }}>
    "Spread {tag.label()} on {plot.label()}"
  </button>
}
