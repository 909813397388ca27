// What has happened at the station, in order.
import ./clock
import ./crew { Hand }
import ./moisture { Reading, percent_text }
import ./trials { Tag, Trial }
import ./weather { Forecast }
import ./yard { Plot }

pub type Event =
  | harvest(Trial)
  | spread(Tag, Plot)
  | clouds(Forecast)
  | rain
  | sky_cleared
  | wetted(Tag)
  | missed_turning(Tag)
  | measured(Tag, Hand, Reading)
  | ready(Tag)
  | stored(Tag)

pub data Entry { minute: Int, event: Event }

// These call for a decision, so the console stops its clock at them.
pub fn Event.needs_attention(self) -> Bool { self is :harvest(_) | :clouds(_) | :ready(_) }

pub fn Event.is_harm(self) -> Bool { self is :wetted(_) | :missed_turning(_) }

pub fn Event.sentence(self) -> Text {
  match self {
    :harvest(trial) =>
      "{trial.tags().map(tag => tag.label()).join(" and ")} came in from the field."
    :spread(tag, plot) => "{tag.label()} was spread on {plot.label()}."
    :clouds(it) =>
      "Clouds built, with a {it.chance}% chance of rain from {clock.time_text(it.earliest)}."
    :rain => "It began to rain."
    :sky_cleared => "The sky cleared."
    :wetted(tag) => "{tag.label()} was caught in the rain."
    :missed_turning(tag) => "{tag.label()} missed a turning."
    :measured(tag, hand, it) =>
      "{hand.label} measured {tag.label()} at {percent_text(it.percent())}."
    :ready(tag) => "{tag.label()} has two readings in range."
    :stored(tag) => "{tag.label()} was cleared for storage."
  }
}
