// A button for one job, which asks who should go and do it.
import widgets/menus
import ../console
import ../rules/crew { Job }

pub view SendMenu(job: Job, text: Str, description: Str) {
  live chore = console.station.chore_for(job)

  // The key closes the menu if the clock puts another lot's record in place of this one.
  <menus.Menu
    key={job}
    class="small"
    aria-label={description}
    disabled={@chore is none or console.station.is_over()}
  >
    view label() { {text} }
    if @chore is some(chore) {
      for worker in console.station.crew.workers key worker.hand {
        <menus.MenuItem
          aria-label="Send {worker.hand.label}"
          on.click={console.give(:send(worker.hand, job))}
        >
          "Send {worker.hand.label} "
          <small>"{worker.meters_to(chore.place)} m away"</small>
        </menus.MenuItem>
      }
    }
  </menus.Menu>
}
