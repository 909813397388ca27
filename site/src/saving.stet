// Keeping the season in the browser's storage, which other tabs share.
import storage
import ./console
import ./rules/clock
import ./rules/logbook { Event }
import ./rules/season { Saved, Season }
import ./timer

pub const storage_key = "season"

live slot = storage.slot<Saved?>(storage_key, none, on.outside_change: follow_storage())

// Another tab has played on since this one loaded the season.
pub var is_behind = false

// Either there's no save, or the season has everything that's in it.
live continues_save = not @slot.is_unreadable
  and (@slot.value is not some(saved) or console.season_to_save().continues(saved))

// A tab that's behind never saves. Its season may seem to continue the save, but only because it
// still has an order that the other tab has taken back.
pub live can_replace_save = not @is_behind and @continues_save

// There's a save that couldn't be loaded, so the season here is only a stand-in.
pub live is_unplayable = not @is_behind and not @continues_save
pub live saved_records = @slot.value?.records

// A reload loses nothing that's on a record.
tested claim if @can_replace_save and @saved_records is some(records) {
  records == console.station.register.transcripts()
}

// Nor does it mend a spoiled trial.
tested claim if @can_replace_save and @slot.value is some(saved) {
  not has_spoiling_after(saved.now)
}

// This is none if there's no save, or it can't be played back.
pub fn load() -> Season? { Season.restore(try @slot.value) }

// Saves the season, unless that would lose something from the save.
pub fn save() {
  if @can_replace_save { overwrite() }
}

// This can lose part of the save, so it's for when the technician has asked for just that, by
// taking an order back or starting a new season. A claim in app.stet keeps other callers out.
pub fn overwrite() { @slot.set(console.season_to_save()) }

// Saves on the hour, and at once if a reload could undo a wetting, a spoiling or work on a move.
// `events` are those that have happened since the minute `began`.
pub fn save_if_due(events: [Event], began: Int) {
  is_moving = console.station.crew.workers.any(worker => worker.job() is some(:move(_)))
  has_news = not events.is_empty() or console.has_clouds or has_spoiling_after(began)
  if has_news or is_moving or console.station.now % clock.hour == 0 { save() }
}

fn has_spoiling_after(minute: Int) -> Bool {
  console.station.standings.any(it => it.spoilings().any(spoiling => spoiling.minute > minute))
}

fn follow_storage() {
  if @slot.value is not none or @slot.is_unreadable {
    // If this tab went on from where it was, it would erase whatever the other has put on record.
    timer.stop()
    @is_behind = true
  } else if not @is_behind {
    // The save has been removed, so the season here may be the only copy.
    save()
  }
}

pub fn mark_caught_up() { @is_behind = false }
