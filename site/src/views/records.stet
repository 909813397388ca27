// The tabs below the map.
import widgets/tabs
import ../console
import ../rules/trials { Trial }
import ./chart { Legend }
import ./log_table { LogTable }
import ./lot_table { LotTable }
import ./trial_panel { Outcome }

table Book | label: Str {
  curves   | "Drying curves"
  lots     | "Lots"
  log      | "Logbook"
}

pub view Records() {
  var book = Book.curves

  <section class="panel" aria-label="Records">
    <tabs.Tabs
      id="records"
      aria-label="Records"
      items={Book.all}
      selected={@book}
      on.select={@book = value}
    >
      view label(it) { {it.label} }
    </tabs.Tabs>
    <tabs.Panel id="records" class="book">
      match @book {
        :curves => <Curves/>
        :lots => <LotTable/>
        :log => <LogTable/>
      }
    </tabs.Panel>
  </section>
}

view Curves() {
  <Legend/>
  <div class="curves">
    for trial in Trial.all if trial.arrives <= console.station.now {
      <article class="card-stack">
        <h3>{trial.title}</h3>
        <Outcome trial={trial}/>
      </article>
    }
  </div>
}
