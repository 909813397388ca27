import test_tabs { BrowserTab, css, wait }
import ../helpers/page { open_season }
import ../helpers/seasons { lot }
import ../rules/crew { Hand, Job }
import ../rules/season { Season }

with test_tabs

// The workers whose letters have someone else's body, hat or meter across them.
fn hidden_letters(tab: BrowserTab) -> List<Hand> {
  Hand.all.filter(hand => {
    letter = tab.bounding_box(css(".worker[data-hand={hand.name}] text"))
    others = css(".worker:not([data-hand={hand.name}]) :is(.shirt, .head, .hat, .meter)")
    tab.bounding_boxes(others).any(part => part.overlaps(letter))
  })
}

test "two workers at one lot both show their letters" {
  var season = Season(1)
  expect season.give(:send(:tolosa, :measure(lot(3))))
  _ = season.advance(6)
  tab = open_season(season)
  expect tab.texts(css(".activity"))[..2] == ["Turning L03", "Measuring L03"]
  expect hidden_letters(tab).is_empty()
}

test "every letter shows as the whole crew walks to one bed and works there, whoever does what" {
  set_time_limit(120s)
  jobs = [Job.turn(lot(3)), :measure(lot(3)), :cover(:b)]
  (first, step) = (each(0..3), each(1, 2))
  var season = Season(1)
  for i, hand in Hand.all {
    expect season.give(:send(hand, jobs[(first + i * step) % 3]))
  }

  tab = open_season(season)
  tab.set_frame_rate(4)
  tab.click("Slow")
  for _ in 0..8 {
    wait(750ms)
    expect hidden_letters(tab).is_empty()
  }
}

type Near = Int where 0 <= it <= 8

test "wherever they stand, figures are apart and close to their places" (
  places: [(Near, Near); 3],
) {
  workers = Hand.all.map(hand => {
    position = Point { x: places[Int(hand)].0, y: places[Int(hand)].1 }
    Worker { hand, position, came_from: position }
  })

  spots = side_by_side(workers, 1.0)
  for worker in workers {
    (x, y) = spots.get(worker.hand) else panic("everyone has a spot")
    expect (x - F64(10 * worker.position.x)).abs() <= 60.0 and y == F64(10 * worker.position.y)

    // A figure is 30 across at its hat, and 40 tall.
    expect spots.count((_, it) => (it.0 - x).abs() < 30.0 and (it.1 - y).abs() < 40.0) == 1
  }
}
