// A console for drying trial lots of coffee on raised beds, with three workers and showers about.
import extra/zoomable { Zoomable }
import widgets/dialog
import widgets/toasts
import widgets/tooltips
import ./commands
import ./confirmed
import ./console
import ./panel
import ./rules/batch { Batch }
import ./rules/moisture { Beans }
import ./rules/station { Station }
import ./saving
import ./spreading
import ./views/advice_card { AdviceCard }
import ./views/cover_card { CoverCard }
import ./views/crew_cards { CrewCards }
import ./views/harvest_card { HarvestCard }
import ./views/help { Help }
import ./views/lot_panel { LotPanel }
import ./views/ready_card { ReadyCard, StaleCard }
import ./views/records { Records }
import ./views/season_report { SeasonReport }
import ./views/sky { Sky }
import ./views/top_bar { TopBar }
import ./views/trial_list { TrialList }
import ./views/trial_panel { TrialPanel }
import ./views/unplayable_save { UnplayableSave }
import ./views/yard_map { YardMap }

// There's no coffee but what a station starts with, so none can be made up to be measured.
claim never uses Beans.new except [Station.new]
claim never uses Beans.after_minute except [Batch.pass_minute]

// Nothing writes to storage but `save`, taking an order back, and the step that asks before it
// discards a season.
claim never uses console.start_new_season except [confirmed.start_over]
claim never uses Storage.set except [saving.save, console.take_back, console.start_new_season]

// Once the page has opened, that step is also the only way to a new season.
claim never uses console.fresh_season except [console.season, console.start_new_season]

view Page() {
  if saving.is_unplayable { <UnplayableSave/> } else { <Workplace/> }
  <dialog.ConfirmDialog/>
}

view Workplace() {
  <main class="console" on.keydown={commands.press(event)}>
    <TopBar/>
    <div class="workspace">
      <Scene/>
      <CrewCards/>
      <Desk/>
      <Records/>
    </div>
    if saving.is_behind { <OtherTab/> }
    if commands.is_help_open { <Help/> }

    // A tip keeps the text that it opened with, so the key closes one that's no longer true.
    <tooltips.Tooltips key={console.take_back_tip}/>
    <toasts.ToastList/>
  </main>
}

// On a phone the map is too small to press accurately, so there it can be zoomed.
view Scene() {
  var is_small = false

  task follow_the_window {
    loop {
      @is_small = Window.matches_media("(max-width: 700px)")
      await Window.wait_for(["resize"])
    }
  }

  <div class="scene">
    <Sky/>
    if @is_small {
      <Zoomable label="Map of the yard" most={3.0}>
        <div class="above-buttons"><YardMap/></div>
      </Zoomable>
    } else {
      <YardMap/>
    }
  </div>
}

// Whatever calls for a decision now, with the most pressing first.
view Desk() {
  <div class="desk" id="desk">
    if panel.subject is some(:lot(tag)) { <LotPanel tag={tag}/> }
    if panel.subject is some(:trial(trial)) { <TrialPanel trial={trial}/> }
    if console.station.is_over() { <SeasonReport/> }
    if console.has_clouds { <CoverCard/> }
    if spreading.tag is some(tag) and spreading.size is some(size) {
      <HarvestCard tag={tag} size={size}/>
    }
    <ReadyCard/>
    <StaleCard/>
    <AdviceCard/>
    <TrialList/>
  </div>
}

view OtherTab() {
  <dialog.AlertDialog
    class="card-stack"
    aria-label="Open in another tab"
    on.close={console.catch_up()}
  >
    <h2>"This season has moved on in another tab"</h2>
    <p>"There's only one set of records, so this tab will pick up where that one has got to."</p>
    <button class="primary" on.click={console.catch_up()}>"Continue here"</button>
  </dialog.AlertDialog>
}
