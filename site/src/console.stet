// The season that's being played, and all that changes it. saving.stet keeps it in the browser, and
// timer.stet drives its clock.
import widgets/toasts
import ./panel { Subject }
import ./rules/clock
import ./rules/logbook { Event }
import ./rules/season { Order, Saved, Season }
import ./rules/station { season_ends }
import ./rules/yard { Bed }
import ./saving
import ./timer

var season = saving.load() else fresh_season()

pub live station = @season.station

pub live has_clouds = @station.sky() != :clear and not @station.is_over()
pub live cover_plan = if @has_clouds { @station.cover_plan() } else { [] }

// There are clouds about, and coffee that the crew will leave in the open, or is about to uncover.
pub live is_exposed = @has_clouds
  and Bed.all.any(bed => @station.register.is_in_use(bed) and not @station.to_cover.has(bed))

pub live can_take_back = @season.obstacle_to_taking_back() is none

// This names the order that would be taken back, or says why none can be.
pub live take_back_tip = if @season.obstacle_to_taking_back() is some(obstacle) {
  obstacle.sentence()
} else {
  "Take back: {(@season.orders.last() else panic("having no order is an obstacle")).order.phrase()}"
}

fn fresh_season() -> Season { Season(Random.below(1_000_000)) }

pub fn season_to_save() -> Saved { @season.saved() }

// If there's nothing to catch up with, this tab keeps the season that it has.
pub fn catch_up() {
  saving.mark_caught_up()
  if saving.load() is some(latest) { @season = latest } else { saving.save() }
}

pub fn start_new_season() {
  @season = fresh_season()
  saving.overwrite()
  panel.close()
  timer.pause()
}

// The views offer only orders that can be carried out, but the clock may have moved on since.
pub fn give(order: Order) {
  if not @season.give(order) {
    return toasts.show("That can't be done any more.", kind: :warning)
  }

  if @station.is_over() { stop_for(none) } else { saving.save() }
}

pub fn take_back() {
  // The save has the order that's about to go, so it has to be compared with the season first.
  if not saving.can_replace_save { return }
  if not @season.take_back() { return toasts.show(@take_back_tip) }

  saving.overwrite()
  timer.pause()
  toasts.show("Order taken back. It's {clock.time_text(@station.now)} again.")
}

pub fn cover_all() {
  give(:cover_all)
  timer.resume()
}

// Goes straight to the next thing that needs a decision.
pub fn skip_ahead() { advance(season_ends) }

pub fn advance(minutes: Int) {
  began = @station.now
  events = @season.advance(minutes)
  for notice in logbook.mishap_notices(events) { toasts.show(notice, kind: :warning, duration: 3s) }
  if @station.is_over() or events.any(event => event.needs_attention()) {
    return stop_for(events.last_where(event => event is not :moved(_, _)))
  }

  saving.save_if_due(events, began)
}

fn stop_for(news: Event?) {
  about = if news is some(:ready(tag)) and not @is_exposed { some(Subject.lot(tag)) } else { none }
  panel.make_way_for_news(about)
  timer.pause()
}
