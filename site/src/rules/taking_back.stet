// What stops an order from being taken back.
import ./season { Given }
import ./station { Station }
import ./trials { Tag, Trial }

pub const minutes_to_take_back = 30

pub type Obstacle =
  | season_over
  | no_order
  | spreading
  | clearing
  | too_old
  | wetted(Tag)
  | missed_turning(Tag)
  | moved(Tag)
  | spoiled(Trial)
  | final(Trial)

pub fn Obstacle.sentence(self) -> Text {
  match self {
    :season_over => "The season is over, so nothing can be taken back."
    :no_order => "There's no order to take back."
    :spreading => "A spreading can't be taken back."
    :clearing => "A clearing can't be taken back."
    :too_old => "Too old to take back: it's been over {minutes_to_take_back} minutes."
    :wetted(tag) => "Can't take back: {tag.label()} has since been rained on."
    :missed_turning(tag) => "Can't take back: {tag.label()} has since missed a turning."
    :moved(tag) => "Can't take back: {tag.label()} has since been moved."
    :spoiled(trial) => "Can't take back: a gap has since spoiled “{trial.title}”."
    :final(trial) => "Can't take back: the verdict on “{trial.title}” is now final."
  }
}

// `before` is the station just before the order was given.
pub fn obstacle(given: Given, before: Station, station: Station) -> Obstacle? {
  if given.order is :spread(_, _) { return :spreading }
  if given.order is :clear(_) { return :clearing }
  if station.now - given.minute > minutes_to_take_back { return :too_old }

  // These are there for good, and going back would erase them.
  for i, record in station.register.lots {
    was = before.register.lots[i]
    if record.wet_minutes != was.wet_minutes { return :wetted(record.tag) }
    if record.missed_turns != was.missed_turns { return :missed_turning(record.tag) }
    if record.moves != was.moves { return :moved(record.tag) }
  }

  for i, trial in Trial.all {
    (standing, was) = (station.standings[i], before.standings[i])
    if standing.spoilings() != was.spoilings() { return :spoiled(trial) }
    if standing.is_final() != was.is_final() { return :final(trial) }
  }

  none
}
