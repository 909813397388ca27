// What each worker is doing, with a menu that sends them somewhere else.
import widgets/menus
import ../console
import ../rules/crew { Job, Worker }
import ../rules/yard { Bed }

pub view CrewCards() {
  <ul aria-label="The crew">
    for worker in console.station.crew.workers key worker.hand {
      <li class="panel" data-hand={worker.hand.name}>
        <strong>{worker.hand.label}</strong>
        <Redirect worker={worker}/>
        <p class="activity">{worker.activity()}</p>
        <div class="progress" style.width="{(100.0 * worker.progress()).round()}%"></div>
      </li>
    }
  </ul>
}

view Redirect(worker: Worker) {
  live tags = console.station.register.lots.map(lot => lot.tag)

  <menus.Menu
    class="small"
    aria-label="Redirect {worker.hand.label}"
    disabled={console.station.is_over()}
  >
    view label() { "Redirect" }
    <Jobs title="Turn" worker={worker} jobs={@tags.map(tag => Job.turn(tag))}/>
    <Jobs title="Measure" worker={worker} jobs={@tags.map(tag => Job.measure(tag))}/>
    <Jobs title="Move" worker={worker} jobs={@tags.map(tag => Job.move(tag))}/>
    <Jobs title="Cover" worker={worker} jobs={Bed.all.map(bed => Job.cover(bed))}/>
    <Jobs title="Uncover" worker={worker} jobs={Bed.all.map(bed => Job.uncover(bed))}/>
  </menus.Menu>
}

// Lists those of the jobs that can be done now.
view Jobs(title: Str, worker: Worker, jobs: List<Job>) {
  live chores = jobs.filter_map(job => console.station.chore_for(job))

  <menus.Submenu disabled={@chores.is_empty()}>
    view label() { {title} }
    for chore in @chores key chore.job.target() {
      <menus.MenuItem on.click={console.give(:send(worker.hand, chore.job))}>
        "{title} {chore.job.target()} " <small>"{worker.meters_to(chore.place)} m"</small>
      </menus.MenuItem>
    }
  </menus.Submenu>
}
