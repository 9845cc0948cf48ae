import ./desk

pub table Screen | label: Str {
  notes          | "Notes"
  review         | "Review"
  marked         | "Marked part"
}

pub var shown: Screen = if desk.part.notes.is_empty() { :notes } else { :review }

pub fn show(screen: Screen) { @shown = screen }

pub fn show_spot(at: Size) {
  show(:review)
  desk.pick(at)
  Window.scroll_into_view("spot")
}
