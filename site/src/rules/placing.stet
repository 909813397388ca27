// Advice on where to spread a new lot, or move a drying one. The technician is free to ignore it.
import ./clock
import ./comparison
import ./register { Register }
import ./sun
import ./trials { Tag, depth_text }
import ./yard { Plot, SectionCount }

pub fn free_plots(register: Register, size: SectionCount) -> List<Plot> {
  yard.plots_of_size(size).filter(plot => register.is_free(plot))
}

// The free plot that best suits the lot's protocol and matches its partner's shade. Among equals,
// it's one on the partner's bed, and then one that leaves the other free sections together.
pub fn suggest(register: Register, tag: Tag, size: SectionCount) -> Plot? {
  partner = register.lot(tag.partner()).last_plot()
  wanted_shade = partner.map(sun.daily_tree_shade) else 0
  free_plots(register, size).min_by(
    plot => (
      plot.bed.has_net != tag.protocol().is_netted,
      (sun.daily_tree_shade(plot) - wanted_shade).abs() / clock.hour,
      plot.bed != partner?.bed,
      min(plot.first, yard.sections_per_bed - plot.first - plot.size),
    )
  )
}

// The places that a lot can be ordered to, by bed and section.
pub fn places_to_move(register: Register, tag: Tag) -> List<Plot> {
  from = register.lot(tag).plot() else return []
  yard.plots_of_size(from.size).filter(plot => register.can_move(tag, plot))
}

// The one that's most like its partner's in tree shade, then the nearest, and then the first.
pub fn suggest_move(register: Register, tag: Tag) -> Plot? {
  from = try register.lot(tag).plot()
  wanted_shade = register.lot(tag.partner()).last_plot().map(sun.daily_tree_shade) else 0
  places_to_move(register, tag).min_by(
    plot => (
      (sun.daily_tree_shade(plot) - wanted_shade).abs(),
      yard.walking_distance(from.stand(), plot.stand()),
    )
  )
}

// The one of these plots that takes in this section, and starts as near to it as it can. They have
// to be listed by bed and section.
pub fn plot_at(plots: [Plot], bed: yard.Bed, section: Int) -> Plot? {
  plots.last_where(plot => plot.has(bed, section))
}

// The ways in which this plot would put the lot's comparison at risk.
pub fn cautions(register: Register, tag: Tag, plot: Plot) -> List<Text> {
  protocol = tag.protocol()
  var found = List<Text>()
  if plot.size != protocol.sections {
    found.push("The protocol asks for a layer of {depth_text(protocol.sections)}.")
  }

  if plot.bed.has_net != protocol.is_netted {
    found.push(
      "The protocol asks for {if protocol.is_netted { "the shade net" } else { "open sun" }}."
    )
  }

  if register.lot(tag.partner()).last_plot() is some(partners_plot) {
    found += mismatches(tag, plot, partners_plot)
  }

  found
}

// The verdict goes by where the partner really is, which may not be where its protocol put it.
fn mismatches(tag: Tag, plot: Plot, partners_plot: Plot) -> List<Text> {
  partner = tag.partner().label()
  (control, treatment) = if tag.arm == :control {
    (plot, partners_plot)
  } else {
    (partners_plot, plot)
  }

  var found = List<Text>()
  if not comparison.has_fair_depths(tag.trial.factor, control, treatment) {
    depth = depth_text(partners_plot.size)
    found.push("{partner} is {depth} deep, so this depth would spoil the comparison.")
  }

  if not comparison.has_fair_nets(tag.trial.factor, control, treatment) {
    place = if partners_plot.bed.has_net { "under the net" } else { "in open sun" }
    found.push("{partner} is {place}, so this bed would spoil the comparison.")
  }

  gap = (sun.daily_tree_shade(plot) - sun.daily_tree_shade(partners_plot)).abs()
  if gap >= clock.hour {
    found.push("Its tree shade would differ from {partner}'s by {clock.span_text(gap)} a day.")
  }

  found
}
