// The horizon above the map, and the light and the rain that fall on the map itself.
import ../console
import ../rules/clock
import ../rules/sun
import ./scenery { map_height, map_width }

const sky_height = 112

const far_hills =
  "M0 84C70 60 130 58 210 74S360 52 450 62S600 88 700 68S860 48 950 66S1060 78 1100 70V112H0Z"

const near_hills = "M0 100C90 84 170 88 260 98S430 84 540 92S700 106 810 94S1010 84 1100 96V112H0Z"

// Where each cloud settles, and how large it is. They all come in from the east.
const clouds: List<(F64, F64, F64)> = [
  (1020.0, 46.0, 1.25), (880.0, 34.0, 0.9), (740.0, 48.0, 1.2), (590.0, 34.0, 0.95),
  (450.0, 46.0, 1.25), (290.0, 34.0, 0.9), (130.0, 46.0, 1.25),
]

// This is 0 by day and 1 by night, with an hour or so of dusk between.
fn darkness(minute: Int) -> F64 { ((sun.lean(minute).abs() - 0.85) * 4.0).clamp(0.0, 1.0) }

// The arc is flattened, which keeps the sun above the hills for the whole working day.
fn sun_height(lean: F64) -> F64 { (26.0 + 74.0 * lean * lean * lean * lean).round() }

fn headline() -> Text {
  if console.station.is_over() { return "The season is over" }
  match console.station.sky() {
    :building(forecast) => "Clouds building, {forecast.chance}% chance of rain"
    :raining => "Raining"
    :clear if console.station.cloud() > 0.0 => "Clearing"
    :clear if clock.is_working_time(console.station.now) => "Clear sky"
    :clear => "Resting until {clock.time_text(clock.work_starts)}"
  }
}

pub view Sky() {
  live now = console.station.now
  live cloud = console.station.cloud()
  live lean = sun.lean(@now)

  <div class="sky">
    <svg viewBox="0 0 {map_width} {sky_height}" aria-hidden="true">
      <linearGradient id="daylight" x2="0" y2="1">
        <stop stop-color="#6fb3e3"/>
        <stop offset="1" stop-color="#e3f0ee"/>
      </linearGradient>
      <rect width="100%" height="100%" fill="url(#daylight)"/>
      <rect
        class="glow"
        width="100%"
        height="100%"
        opacity={(0.8 - 2.5 * (@lean.abs() - 1.0).abs()).clamp(0.0, 0.8)}
      />
      <g class="sun" transform="translate({(550.0 - 500.0 * @lean).round()} {sun_height(@lean)})">
        <circle r="25" opacity="0.35"/>
        <circle r="15"/>
      </g>
      <rect class="gloom" width="100%" height="100%" opacity={0.8 * @cloud * @cloud}/>
      <rect class="night" width="100%" height="100%" opacity={0.6 * darkness(@now)}/>
      <Clouds cloud={@cloud}/>
      <path class="far-hills" d={far_hills}/>
      <path class="near-hills" d={near_hills}/>
      <Weather height={sky_height}/>
      <g class="stars" opacity={darkness(@now)}>
        for star in 0..36 {
          <circle cx={star * 283 % map_width} cy={6 + star * 37 % 43} r="1.2"/>
        }
      </g>
    </svg>
    <p id="weather" role="status">{headline()}</p>
  </div>
}

view Clouds(cloud: F64) {
  <g fill="hsl(215 14% {(98.0 - 56.0 * cloud).round()}%)">
    for i, (x, y, size) in clouds key i {
      <path
        class="cloud"
        style.transform="translate({x + max(0.0, 0.8 - cloud) * 1500.0}px, {y}px) scale({size})"
        d="M-62 18a15 15 0 0 1 8-28a22 22 0 0 1 38-10a26 26 0 0 1 46 6a17 17 0 0 1 24 10a11 11 0 0 1 2 22z"
      />
    }
  </g>
}

// The cloud's shade, the night and the rain, laid over whatever has been drawn so far.
pub view Weather(height: Int = map_height) {
  <g class="weather">
    <rect
      class="overcast"
      width={map_width}
      height={height}
      opacity={0.26 * console.station.cloud()}
    />
    <rect
      class="night"
      width={map_width}
      height={height}
      opacity={0.62 * darkness(console.station.now)}
    />
    if console.station.sky() == :raining {
      <g class="rain">
        for streak in 0..64 {
          <path d="M{streak * 21} -100l-210 720" stroke-dashoffset={streak * 53 % 90}/>
        }
      </g>
    }
  </g>
}
