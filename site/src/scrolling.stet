// Scrolling the bed, and what's said about it, into view.
//
// Each scroll goes only as far as it has to. So after two, both parts are on screen if there's
// room, and otherwise the second is. The touch rules in style.css make that room.

// The parts of the page that are scrolled to. Each one's view takes its id from here.
pub type Part = board | standing | endings

// A hint or a verdict is there to be read, so its words come second.
pub fn show_words() {
  if not is_touch_screen() { return }
  show(:board)
  show(:standing)
}

// A run or a try is there to be watched, so the bed comes second. It's shown even with a mouse,
// since in a small window the button can be a long way below it.
pub fn show_bed(words: Part) {
  if is_touch_screen() { show(words) }
  show(:board)
}

fn show(part: Part) { Window.scroll_into_view(part.name) }

fn is_touch_screen() -> Bool { Window.matches_media("(pointer: coarse)") }
