// The steps that the technician is asked about first.
import widgets/dialog
import ./console
import ./spreading
import ./timer

// Skipping over a shower can't be undone, so it's never done by one careless press.
pub action skip_ahead() {
  skip if running

  if console.is_exposed {
    timer.pause()
    asked_at = console.station.now
    is_sure = await dialog.confirm(
      "Leave the beds open?",
      detail: "If it rains, the crew will only start covering once the coffee is already getting wet.",
      accept: "Take the chance",
    )

    // Meanwhile this tab may have caught up with another, and the answer is about the old shower.
    if not is_sure or console.station.now != asked_at { return }
  }

  console.skip_ahead()
}

pub action start_over() {
  skip if running

  timer.pause()
  is_sure = await dialog.confirm(
    "Start a new season?",
    detail: "The weather will be different, and this season's records will be discarded.",
    accept: "Start over",
    is_destructive: true,
  )

  if not is_sure { return }
  spreading.forget_choice()
  console.start_new_season()
}
