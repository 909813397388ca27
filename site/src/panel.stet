// The lot or the trial that's open at the top of the desk.
import ./rules/trials { Tag, Trial }

pub type Subject = lot(Tag) | trial(Trial)

pub var subject: Subject? = none

pub fn open(chosen: Subject) {
  @subject = chosen
  Window.focus(if chosen is :lot(_) { "lot" } else { "trial" })

  // The focus brings some part of the panel into view, which may not be the one with its name.
  Window.scroll_into_view("opened")
}

pub fn close() { @subject = none }

// An open record would push the news down the desk, so it's closed unless the news is about it.
pub fn make_way_for_news(about: Subject?) {
  @subject = about
  Window.scroll("desk", 0, 0)
}
