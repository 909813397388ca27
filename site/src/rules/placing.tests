import ./comparison { Verdict }
import ./handling { Handling }

const first = Tag { trial: :honey_shade, arm: :control }
const netted = Tag { trial: :honey_shade, arm: :treatment }

fn with_first_on(plot: Plot) -> Register {
  var register = Register()
  register.receive(first)
  register.spread(first, plot, 0)
  register
}

test "the suggestion follows the protocol, and keeps out of the trees" {
  expect suggest(Register(), first, 2)?.label() == "B1–2"
  expect suggest(Register(), netted, 2)?.label() == "G1–2"
}

test "a click on a section picks free sections around it, if there's room" {
  free = free_plots(with_first_on(Plot { bed: :b, first: 1, size: 1 }), 2)
  expect plot_at(free, :b, 3)?.label() == "B3–4"
  expect plot_at(free, :e, 1)?.label() == "E2–3"
  expect plot_at(free, :b, 0) is none
}

test "each departure from the protocol or the partner is pointed out" {
  register = with_first_on(Plot { bed: :b, first: 0, size: 2 })
  expect cautions(register, netted, Plot { bed: :h, first: 0, size: 2 }).is_empty()
  expect cautions(register, netted, Plot { bed: :a, first: 0, size: 1 }) == [
    "The protocol asks for a layer of 3 cm.",
    "The protocol asks for the shade net.",
    "L11 is 3 cm deep, so this depth would spoil the comparison.",
    "L11 is in open sun, so this bed would spoil the comparison.",
    "Its tree shade would differ from L11's by 4 h a day.",
  ]
}

test "she's told that a place will spoil the comparison just when it will" (
  tag: Tag,
  plot: Plot,
  partners_plot: Plot,
) {
  var register = Register()
  for each_tag in tag.trial.tags() { register.receive(each_tag) }
  register.spread(tag.partner(), partners_plot, 0)
  if not register.is_free(plot) { return }
  is_told = cautions(register, tag, plot).any(caution => caution.contains("would spoil"))

  register.spread(tag, plot, 0)
  lots = tag.trial.tags().map(it => Handling { lot: register.lot(it) })
  expect is_told == (comparison.compare(lots[0], lots[1])?.verdict() == Verdict.spoiled)
}

test "the suggestion and the cautions go by where the partner has been moved to" {
  moved = Tag { trial: :variety, arm: :control }
  var register = Register()
  register.receive(moved)
  register.spread(moved, Plot { bed: :a, first: 0, size: 2 }, 0)
  register.order_move(moved, Plot { bed: :e, first: 0, size: 2 })
  beside = Plot { bed: :e, first: 2, size: 2 }
  expect cautions(register, moved.partner(), beside)
    == ["Its tree shade would differ from L07's by 3 h 28 min a day."]

  _ = register.finish_move(moved, 30)
  expect cautions(register, moved.partner(), beside).is_empty()
  expect suggest(register, moved.partner(), 2) == beside
}
