// A list of places to choose from, each with its shade.
import ../rules/clock
import ../rules/sun
import ../rules/yard { Plot }

pub view PlaceList(name: Str, plot: Plot, plots: List<Plot>, on.choose: Plot) {
  live options = plots.map(it => (it.label(), shade_text(it)))

  fn choose(label: Str) {
    on.choose(plots.first_where(it => it.label() == label) else return)
  }

  <select aria-label={name} value={plot.label()} on.change={choose(value)}>
    for (label, shade) in @options key label {
      <option value={label}>"{label} · {shade}"</option>
    }
  </select>
}

fn shade_text(plot: Plot) -> Text {
  if plot.bed.has_net { return "under the net" }
  minutes = sun.daily_tree_shade(plot)
  if minutes == 0 { "sun all day" } else { "{clock.span_text(minutes)} of tree shade" }
}
