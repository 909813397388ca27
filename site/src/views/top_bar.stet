// The title, the station's clock, and the controls that run it.
import icons { Icon }
import widgets/menus
import ../commands
import ../confirmed
import ../console
import ../rules/clock
import ../rules/weather
import ../timer { Speed }
import ./clicks { is_first_click }

pub view TopBar() {
  live now = console.station.now
  live is_over = console.station.is_over()

  <header>
    <hgroup>
      <h1>"Coffee Beds Before Rain"</h1>
      <p>"Dry 14 trial lots at an Ethiopian research station, and keep each comparison fair."</p>
    </hgroup>
    <p class="clock">
      <strong id="time">{clock.time_text(@now)}</strong>
      <span id="day">"Day {clock.day_of(@now)} of {weather.last_day}"</span>
    </p>
    <div class="controls">
      <button class="run" disabled={@is_over} on.click={timer.run_or_pause()}>
        if timer.is_running {
          <Icon name={icons.pause}/> "Pause"
        } else {
          <Icon name={icons.play}/> "Run"
        }
      </button>
      <div class="segmented" role="group" aria-label="Speed">
        for speed in Speed.all {
          <button
            aria-pressed={timer.speed == speed}
            disabled={@is_over}
            on.click={timer.set_speed(speed)}
          >
            {speed.label}
          </button>
        }
      </div>
      <button
        disabled={@is_over}
        data-tip="To the next clouds, harvest or dry lot"
        on.click={if is_first_click(event) { confirmed.skip_ahead() }}
      >
        <Icon name={icons.skip_forward}/>
        "Skip ahead"
      </button>

      // It isn't `disabled`, so that a finger or the keyboard can still ask it why.
      <button
        aria-describedby="take-back-tip"
        aria-disabled={not console.can_take_back}
        data-tip={console.take_back_tip}
        on.click={if is_first_click(event) { console.take_back() }}
      >
        <Icon name={icons.undo_2}/>
        "Take back"
      </button>
      <button
        class="icon"
        aria-label="How it works"
        data-tip="How it works"
        on.click={commands.open_help()}
      >
        <Icon name={icons.circle_question_mark}/>
      </button>
      <menus.Menu class="icon" aria-label="More">
        view label() { <Icon name={icons.ellipsis}/> }
        <menus.MenuItem on.click={confirmed.start_over()}>"New season…"</menus.MenuItem>
      </menus.Menu>
      <small id="take-back-tip">{console.take_back_tip}</small>
    </div>
  </header>
}
