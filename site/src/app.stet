// A console for drying trial lots of coffee on raised beds, with three workers and showers about.
import widgets/toasts
import ./console
import ./views/cover_card { CoverCard }
import ./views/crew_cards { CrewCards }
import ./views/sky { Sky }
import ./views/top_bar { TopBar }
import ./views/yard_map { YardMap }

view Page() {
  <main class="console">
    <TopBar/>
    <div class="workspace">
      <div class="outdoors">
        <div class="scene"><Sky/><YardMap/></div>
        <CrewCards/>
      </div>
      <div class="desk">
        if console.has_clouds { <CoverCard/> }
      </div>
    </div>
    <toasts.ToastList/>
  </main>
}
