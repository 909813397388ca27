// Runs the station's clock against the real one, at the chosen speed.
import ./console
import ./rules/clock
import ./saving

pub table Speed | label: Str | minutes_a_second: F64 {
  slow          | "Slow"     | 2.0
  steady        | "Steady"   | 8.0
  fast          | "Fast"     | 30.0
}

const night_minutes_a_second = 300.0

pub var is_running = false
pub var speed = Speed.steady

// How far the screen has got through the latest minute, so that people can be drawn mid-stride.
pub var minute_fraction = 1.0

// The nights are skipped through, and a race against the clouds is slowed down.
live is_asleep =
  not clock.is_working_time(console.station.now) and console.station.crew.is_resting()

live is_slowed =
  console.has_clouds and not console.station.risks(console.station.to_cover).is_empty()

live minutes_a_second = if @is_asleep {
  night_minutes_a_second
} else if @is_slowed {
  Speed.slow.minutes_a_second
} else {
  @speed.minutes_a_second
}

pub fn resume() { @is_running = not console.station.is_over() }

// Unlike a pause, this doesn't save the season.
pub fn stop() { @is_running = false }

pub fn pause() {
  stop()
  @minute_fraction = 1.0
  saving.save()
}

pub fn run_or_pause() {
  if @is_running { pause() } else { resume() }
}

pub fn set_speed(chosen: Speed) {
  @speed = chosen
  resume()
}

task run_clock {
  run while @is_running

  var last_frame = await Window.next_frame()
  loop {
    now = await Window.next_frame()

    // A hidden tab gets no frames, so a long gap counts as a short one.
    var seconds = min(now - last_frame, 250.0) / 1000.0
    last_frame = now

    // The rate can change from one minute to the next, as it does at dawn.
    while @is_running and seconds * @minutes_a_second >= 1.0 - @minute_fraction {
      seconds -= (1.0 - @minute_fraction) / @minutes_a_second
      @minute_fraction = 0.0
      console.advance(1)
    }

    if @is_running { @minute_fraction += seconds * @minutes_a_second }
  }
}
