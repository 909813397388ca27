// Where the technician means to move the lot whose record is open. The map and its panel both show
// it.
import ./console
import ./panel { Subject }
import ./rules/placing
import ./rules/trials { Tag }
import ./rules/yard { Bed, Plot }

data Choice { tag: Tag, plot: Plot? }

var chosen: Choice? = none

live register = console.station.register

pub live tag = if @chosen is some(it)
    and panel.subject == Subject.lot(it.tag)
    and can_choose(it.tag) {
  some(it.tag)
} else {
  none
}

pub live plots = if @tag is some(lot) { placing.places_to_move(@register, lot) } else { [] }

pub live plot = if @chosen?.plot is some(it) and @plots.has(it) {
  it
} else if @tag is some(lot) {
  placing.suggest_move(@register, lot)
} else {
  none
}

pub fn can_choose(lot: Tag) -> Bool {
  @register.lot(lot).stage is :drying(_)
    and not @register.held.has(lot)
    and not console.station.is_over()
}

// The suggestion is kept, so that it doesn't change under her hand if a better place comes free.
pub fn begin(lot: Tag) {
  @chosen = Choice { tag: lot, plot: placing.suggest_move(@register, lot) }
}

pub fn choose_plot(place: Plot) { @chosen = Choice { tag: @tag else return, plot: place } }

pub fn choose_section(bed: Bed, section: Int) {
  choose_plot(placing.plot_at(@plots, bed, section) else return)
}

pub fn order() { console.give(:move(@tag else return, @plot else return)) }

pub fn forget_choice() { @chosen = none }

// A choice ends once it's ordered or its panel is closed, and doesn't come back with the panel.
task end_choice {
  run while @chosen is not none and @tag is none

  forget_choice()
}
