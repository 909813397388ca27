// The keyboard's shortcuts, and whether the help that lists them is open.
import widgets/shortcuts { Command }
import ./confirmed
import ./console
import ./panel
import ./timer { Speed }

pub type Action = run_or_pause | set_speed(Speed) | skip_ahead | take_back | cover | close | help

pub var is_help_open = false

var listener = shortcuts.Listener()

pub const all: List<Command<Action>> = [
  Command { id: :run_or_pause, label: "Run or pause", keys: "p" },
  Command { id: :set_speed(:slow), label: "Run slowly", keys: "1" },
  Command { id: :set_speed(:steady), label: "Run steadily", keys: "2" },
  Command { id: :set_speed(:fast), label: "Run fast", keys: "3" },
  Command { id: :skip_ahead, label: "Skip to the next decision", keys: "n" },
  Command { id: :take_back, label: "Take back your latest order", keys: "u" },
  Command { id: :cover, label: "Cover the beds, if there are clouds", keys: "c" },
  Command { id: :close, label: "Close the open record", keys: "escape" },
  Command { id: :help, label: "Show this help", keys: "?" },
]

pub fn press(key: KeyEvent) {
  // A held key would act again on whatever its first press brought up, before she has seen it.
  if key.repeat { return }

  pressed = @listener.press(key, all) else return
  match pressed {
    :run_or_pause => timer.run_or_pause()
    :set_speed(speed) => timer.set_speed(speed)
    :skip_ahead => confirmed.skip_ahead()
    :take_back => console.take_back()
    :cover => if console.has_clouds { console.cover_all() }
    :close => panel.close()
    :help => open_help()
  }
}

pub fn open_help() {
  timer.pause()
  @is_help_open = true
}

pub fn close_help() { @is_help_open = false }
