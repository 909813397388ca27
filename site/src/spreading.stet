// Where the technician means to spread a waiting lot. The map and the harvest card both show it.
import widgets/toasts
import ./console
import ./panel
import ./rules/placing
import ./rules/trials { Tag, depth_text }
import ./rules/yard { Bed, Plot, SectionCount }

// Whatever she hasn't chosen herself follows the protocol.
data Choice { tag: Tag, size: SectionCount, plot: Plot? = none }

var chosen: Choice? = none

live register = console.station.register

pub live waiting = if console.station.is_over() {
  []
} else {
  @register.lots.filter(lot => lot.stage is :in_sacks).map(lot => lot.tag)
}

live choice = if @chosen is some(it) and @waiting.has(it.tag) {
  it
} else {
  @waiting.first().map(by_protocol)
}

pub live tag = @choice?.tag
pub live size = @choice?.size
pub live plot = if @choice is some(it) { plot_for(it) } else { none }

fn by_protocol(lot: Tag) -> Choice { Choice { tag: lot, size: lot.protocol().sections } }

fn plot_for(wanted: Choice) -> Plot? {
  if wanted.plot is some(it) and @register.is_free(it) { return it }
  placing.suggest(@register, wanted.tag, wanted.size)
}

pub fn choose_lot(lot: Tag) { @chosen = by_protocol(lot) }

pub fn choose_size(sections: SectionCount) {
  @chosen = Choice { tag: @tag else return, size: sections }
}

pub fn choose_plot(place: Plot) {
  @chosen = Choice { tag: @tag else return, size: place.size, plot: place }
}

pub fn choose_section(bed: Bed, section: Int) {
  sections = @size else return
  panel.close()
  if placing.plot_at(placing.free_plots(@register, sections), bed, section) is some(place) {
    choose_plot(place)
  } else {
    toasts.show("A layer of {depth_text(sections)} needs {sections} free sections in a row.")
  }
}

pub fn spread() {
  console.give(:spread(@tag else return, @plot else return))
  forget_choice()
}

pub fn forget_choice() { @chosen = none }
