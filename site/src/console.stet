// The season that's being played, and the clock that drives it.
import widgets/toasts
import ./rules/clock
import ./rules/logbook { Event }
import ./rules/season { Order, Saved, Season }
import ./rules/station { season_ends }
import ./rules/trials { Tag, Trial }
import ./rules/yard { Bed }
import ./saving

pub table Speed | label: Str | minutes_a_second: F64 {
  slow          | "Slow"     | 2.0
  steady        | "Steady"   | 8.0
  fast          | "Fast"     | 30.0
}

pub type Subject = lot(Tag) | trial(Trial)

const night_minutes_a_second = 300.0

var season = saving.load() else fresh_season()

// What's open at the top of the desk.
pub var selected: Subject? = none

pub var is_running = false
pub var speed = Speed.steady

// How far the screen has got through the latest minute, so that people can be drawn mid-stride.
pub var minute_fraction = 1.0

pub live station = @season.station

pub live has_clouds = @station.sky() != :clear and not @station.is_over()
pub live cover_plan = if @has_clouds { @station.cover_plan() } else { [] }

// There are clouds about, and coffee that the crew will leave in the open, or is about to uncover.
pub live is_exposed = @has_clouds
  and Bed.all.any(bed => @station.register.is_in_use(bed) and not @station.to_cover.has(bed))

pub live can_take_back = @season.obstacle_to_taking_back() is none

// This names the order that would be taken back, or says why none can be.
pub live take_back_tip = if @season.obstacle_to_taking_back() is some(obstacle) {
  obstacle.sentence()
} else {
  "Take back: {(@season.orders.last() else panic("having no order is an obstacle")).order.phrase()}"
}

// The nights are skipped through, and a race against the clouds is slowed down.
live is_asleep = not clock.is_working_time(@station.now) and @station.crew.is_resting()
live is_slowed = @has_clouds and not @station.risks(@station.to_cover).is_empty()

live minutes_a_second = if @is_asleep {
  night_minutes_a_second
} else if @is_slowed {
  Speed.slow.minutes_a_second
} else {
  @speed.minutes_a_second
}

fn fresh_season() -> Season { Season(Random.below(1_000_000)) }

pub fn season_to_save() -> Saved { @season.saved() }

// If there's nothing to catch up with, this tab keeps the season that it has.
pub fn catch_up() {
  saving.mark_caught_up()
  if saving.load() is some(latest) { @season = latest } else { saving.save() }
}

pub fn start_new_season() {
  @season = fresh_season()
  saving.overwrite()
  @selected = none
  pause()
}

pub fn select(subject: Subject) {
  @selected = subject
  Window.focus(if subject is :lot(_) { "lot" } else { "trial" })

  // The focus brings some part of the panel into view, which may not be the one with its name.
  Window.scroll_into_view("opened")
}

pub fn deselect() { @selected = none }

// The views offer only orders that can be carried out, but the clock may have moved on since.
pub fn give(order: Order) {
  if not @season.give(order) {
    return toasts.show("That can't be done any more.", kind: :warning)
  }

  if @station.is_over() { stop_for(none) } else { saving.save() }
}

pub fn take_back() {
  // The save has the order that's about to go, so it has to be compared with the season first.
  if not saving.can_replace_save { return }
  if not @season.take_back() { return toasts.show(@take_back_tip) }

  saving.overwrite()
  pause()
  toasts.show("Order taken back. It's {clock.time_text(@station.now)} again.")
}

pub fn cover_all() {
  give(:cover_all)
  resume()
}

fn resume() { @is_running = not @station.is_over() }

pub fn stop_clock() { @is_running = false }

pub fn pause() {
  stop_clock()
  @minute_fraction = 1.0
  saving.save()
}

pub fn run_or_pause() {
  if @is_running { pause() } else { resume() }
}

pub fn set_speed(chosen: Speed) {
  @speed = chosen
  resume()
}

// Goes straight to the next thing that needs a decision.
pub fn skip_ahead() { advance(season_ends) }

fn advance(minutes: Int) {
  began = @station.now
  events = @season.advance(minutes)
  for notice in logbook.mishap_notices(events) { toasts.show(notice, kind: :warning, duration: 3s) }
  if @station.is_over() or events.any(event => event.needs_attention()) {
    return stop_for(events.last_where(event => event is not :moved(_, _)))
  }

  saving.save_if_due(events, began)
}

// An open record would push the news down the desk, so it's closed unless the news is about it.
fn stop_for(news: Event?) {
  @selected = if news is some(:ready(tag)) and not @is_exposed { Subject.lot(tag) } else { none }
  Window.scroll("desk", 0, 0)
  pause()
}

task run_clock {
  run while @is_running

  var last_frame = await Window.next_frame()
  loop {
    now = await Window.next_frame()

    // A hidden tab gets no frames, so a long gap counts as a short one.
    var seconds = min(now - last_frame, 250.0) / 1000.0
    last_frame = now

    // The rate can change from one minute to the next, as it does at dawn.
    while @is_running and seconds * @minutes_a_second >= 1.0 - @minute_fraction {
      seconds -= (1.0 - @minute_fraction) / @minutes_a_second
      @minute_fraction = 0.0
      advance(1)
    }

    if @is_running { @minute_fraction += seconds * @minutes_a_second }
  }
}
