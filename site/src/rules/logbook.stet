// What has happened at the station, in order.
import ./clock
import ./crew { Hand }
import ./lot { Move }
import ./moisture { Reading, percent_text }
import ./trials { Tag, Trial }
import ./weather { Forecast }
import ./yard { Plot }

pub type Event =
  | harvest(Trial)
  | spread(Tag, Plot)
  | moved(Tag, Move)
  | clouds(Forecast)
  | rain
  | sky_cleared
  | wetted(Tag)
  | missed_turning(Tag)
  | measured(Hand, Reading)
  | ready(Tag)
  | stored(Tag)

pub data Entry { minute: Int, event: Event }

// These call for a decision, so the console stops its clock at them.
pub fn Event.needs_attention(self) -> Bool { self is :harvest(_) | :clouds(_) | :ready(_) }

// A mishap is a wetting or a missed turning.
pub fn Event.is_mishap(self) -> Bool { self is :wetted(_) | :missed_turning(_) }

pub fn Event.sentence(self) -> Text {
  match self {
    :harvest(trial) =>
      "{trial.tags().map(tag => tag.label()).join(" and ")} came in from the field."
    :spread(tag, plot) => "{tag.label()} was spread on {plot.label()}."
    :moved(tag, it) => "{tag.label()} was moved from {it.from.label()} to {it.to.label()}."
    :clouds(it) =>
      "Clouds built, with a {it.chance}% chance of rain from {clock.time_text(it.earliest)}."
    :rain => "It began to rain."
    :sky_cleared => "The sky cleared."
    :wetted(tag) => "{tag.label()} was caught in the rain."
    :missed_turning(tag) => "{tag.label()} missed a turning."
    :measured(hand, it) => "{hand.label} measured {it.tag.label()} at {percent_text(it.percent())}."
    :ready(tag) => "{tag.label()} has two readings in range."
    :stored(tag) => "{tag.label()} was cleared for storage."
  }
}

// A sentence for each kind of mishap among these events, which names every lot that suffered it.
pub fn mishap_notices(events: [Event]) -> List<Text> {
  wetted = events.filter_map(event => if event is :wetted(tag) { some(tag.label()) } else { none })
  missed =
    events.filter_map(event => if event is :missed_turning(tag) { some(tag.label()) } else { none })
  var notices = List<Text>()
  if not wetted.is_empty() { notices.push("Caught in the rain: {each_once(wetted)}") }
  if not missed.is_empty() { notices.push("Missed a turning: {each_once(missed)}") }
  notices
}

fn each_once(labels: [Text]) -> Text { Set.of(labels).keys().sorted().join(", ") }

test "the mishaps among many events are summed up by lot" {
  (first, second) = (Tag.from_index(0), Tag.from_index(1))
  expect mishap_notices([:rain, :stored(first)]).is_empty()
  expect mishap_notices([:wetted(second), :missed_turning(first), :wetted(first), :wetted(second)])
    == ["Caught in the rain: L01, L02", "Missed a turning: L01"]
}
