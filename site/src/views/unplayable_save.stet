// What's shown in place of the console when the saved season can't be played back.
import browser
import icons { Icon }
import ../confirmed
import ../saving
import ./lot_table

pub view UnplayableSave() {
  fn download_text() {
    text = Storage.get(:local, saving.storage_key) else return
    Files.download(File([text], "season.json"))
  }

  <main class="unplayable">
    <section class="panel card-stack" role="alert">
      <h1>"Your saved season can't be continued"</h1>
      <p>
        "The save is damaged, or this version of the console would play it back differently. It "
        "stays in this browser, just as it is, until you start a new season."
      </p>
      <div class="row">
        if saving.saved_records is some(records) {
          <button class="primary" on.click={lot_table.download(records)}>
            <Icon name={icons.download}/>
            "Download its records"
          </button>
        }
        <button on.click={download_text()}><Icon name={icons.download}/>"Download the save"</button>
        <button on.click={confirmed.start_over()}>"Start a new season"</button>
      </div>
    </section>
  </main>
}
