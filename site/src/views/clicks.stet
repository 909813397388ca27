// Telling a click from the rest of a double click.

// Some buttons give way at once to another decision in the same place: the next lot to spread, move
// or clear, the next stop of the clock, the order before, or cancelling the move that was just
// ordered. The second half of a double click would make that decision unseen, so they ignore it.
pub fn is_first_click(event: PointerEvent) -> Bool { event.click_count < 2 }
