// The season's clouds. A seed fixes them all in advance, and the technician sees only a forecast.
import random { Rng }
import ./clock

pub const last_day = 14

// What can be told by looking at the clouds. If it does rain, it starts within this window.
pub data Forecast { chance: Int, earliest: Int, latest: Int }

data Front { builds: Int, arrives: Int, ends: Int, brings_rain: Bool, forecast: Forecast }

pub type Sky = clear | building(Forecast) | raining

pub type Weather { fronts: List<Front> }

// Every season opens on this shower, which leaves just enough time to cover the beds.
pub const first_clouds = clock.at(3, 13, minutes: 20)

const first_front = Front {
  builds: first_clouds,
  arrives: first_clouds + 24,
  ends: first_clouds + 70,
  brings_rain: true,
  forecast: Forecast { chance: 90, earliest: first_clouds + 19, latest: first_clouds + 34 },
}

const forecast_window = 15

pub fn Weather.new(seed: Int) -> Weather {
  var rng = random.stream(seed, 0), fronts: List<Front> = [first_front]
  for day in clock.day_of(first_clouds) + 1..=last_day {
    if rng.chance(0.75) { fronts.push(random_front(edit rng, day)) }
  }

  Weather { fronts }
}

fn random_front(edit rng: Rng, day: Int) -> Front {
  builds = clock.at(day, 11) + rng.below(3 * clock.hour)
  earliest = builds + 15 + rng.below(30)
  latest = earliest + forecast_window
  arrives = earliest + rng.below(forecast_window)
  chance = 30 + 10 * rng.below(7)
  brings_rain = rng.below(100) < chance
  ends = if brings_rain { arrives + 20 + rng.below(40) } else { latest }
  Front { builds, arrives, ends, brings_rain, forecast: Forecast { chance, earliest, latest } }
}

pub fn Weather.sky(self, minute: Int) -> Sky {
  front = @fronts.first_where(it => it.builds <= minute < it.ends) else return :clear
  if front.brings_rain and minute >= front.arrives { :raining } else { :building(front.forecast) }
}

const clearing_minutes = 20

// This goes from 0 for a clear sky to 1 for a black one. It follows the forecast, so it gives away
// nothing about whether the rain will really come.
pub fn Weather.cloud(self, minute: Int) -> F64 {
  front =
    @fronts.first_where(it => it.builds <= minute < it.ends + clearing_minutes) else return 0.0
  if minute >= front.ends {
    return 1.0 - F64(minute - front.ends) / F64(clearing_minutes)
  }

  min(1.0, 0.35 + 0.65 * F64(minute - front.builds) / F64(front.forecast.earliest - front.builds))
}

test "the first shower builds, falls and clears" (seed: Int) {
  weather = Weather(seed)
  expect weather.sky(first_clouds - 1) == :clear and weather.cloud(first_clouds - 1) == 0.0
  expect weather.sky(first_clouds + 23) is :building(_)
  expect weather.sky(first_clouds + 24) == :raining and weather.cloud(first_clouds + 24) == 1.0
  expect weather.sky(first_clouds + 70) == :clear and weather.cloud(first_clouds + 80) == 0.5
}

test "rain comes only after a warning, within its window, and in working hours" (seed: Int) {
  weather = Weather(seed)
  for front in weather.fronts {
    expect weather.sky(front.builds - 1) == :clear
    expect front.builds + 15 <= front.forecast.earliest <= front.arrives < front.forecast.latest
    expect clock.is_working_time(front.builds) and clock.is_working_time(front.ends)
  }
}
