// How the station works.
import widgets/dialog
import widgets/shortcuts
import ../commands

pub view Help() {
  <dialog.Dialog class="help card-stack" aria-label="How it works" on.close={commands.close_help()}>
    <header>
      <h2>"How it works"</h2>
      <button class="primary" on.click={commands.close_help()}>"Back to the beds"</button>
    </header>
    <p>
      "You're the technician. Seven trials each compare two lots of coffee that should differ in one "
      "way only. Get all fourteen into the store by day 14, and handle each pair alike."
    </p>
    <div class="topics">
      <section>
        <h3>"The crew"</h3>
        <p>
          "From 07:00 to 17:00 they turn lots as they come due, and take a reading now and then with "
          "the only meter. They cover the beds at night. For clouds they wait for your word, or for "
          "the rain itself."
        </p>
        <h3>"Clouds"</h3>
        <p>
          "A bed's harm is the moisture that rain would put back, so dry, thin layers come first. It "
          "counts double unless the trial's two lots now have a gap wide enough to spoil it. That "
          "takes in handling after they were measured dry, and leaves out extra turnings, open "
          "nights and gaps that have closed, so it can differ from the verdict. Some clouds pass "
          "dry, and a turning that's an hour late under a sheet is still missed."
        </p>
        <h3>"Storage"</h3>
        <p>
          "A figure with ≈ is an estimate, and never counts. A lot can be cleared once its latest two "
          "readings are both from 10% to 12%, with no rain on it since. The later one has to be at "
          "most two working hours old. After that, it takes one more reading in range."
        </p>
        <h3>"Moving a lot"</h3>
        <p>
          "Choose Move in a drying lot's record, and pick a place of the same size, under the net just "
          "if the lot is. Its sections are held until the move is finished or cancelled. A worker "
          "gathers the lot, carries it and spreads it, and until that's done it's in its old place, "
          "rain and all. A sheet on either bed, Redirect, an order to cover, or sending someone to turn or measure "
          "the lot makes the move start again. A finished move counts as a turning, so early ones add "
          "up to extra turnings. “Worth moving” lists the moves that would even out a trial's tree "
          "shade, until either of its lots is measured dry."
        </p>
      </section>
      <section>
        <h3>"Verdicts"</h3>
        <p>
          "A lot is measured dry at its first reading of 12% or less. Nothing that happens to it later "
          "counts toward its trial, and every early turning before then does. Once one lot is measured "
          "dry, tree shade stops counting for both, and the other's sheets and nights count only where "
          "your orders have it covered in working time under a clear sky, or open at night. Once both "
          "are, the verdict is final. Until then a doubtful trial can become sound, but a spoiled one "
          "stays spoiled."
        </p>
        <h3>"Taking an order back"</h3>
        <p>
          "For 30 minutes of the station's time, Take back undoes your latest order: sending a worker, "
          "covering the beds or calling that off, or ordering or cancelling a move. The clock goes "
          "back to that minute and pauses. Press again for the order before. There's no redo, and no "
          "going back past a spreading, a clearing, a wetting, a missed turning, a finished move, a "
          "reading out of range that follows one in range, a spoiling or a final verdict, or once the "
          "season is over. Any other reading or turning since is undone. The button's tip names the "
          "order, or says why it has to stay."
        </p>
        <h3>"On the map"</h3>
        <p>
          "Press a lot to open its record. The bar on its label fills as a turning comes due. A drop "
          "means that it has been rained on, and an orange number counts its missed turnings. "
          "Dark sections with a dashed edge are held for the lot that they name."
        </p>
        <h3>"Keys"</h3>
        <shortcuts.Sheet commands={commands.all}/>
      </section>
    </div>
  </dialog.Dialog>
}
