import ./cursor
import ./desk

pub table Screen | label: Str {
  notes          | "Notes"
  review         | "Review"
  marked         | "Marked part"
}

pub var shown: Screen = if desk.part.notes.is_empty() { :notes } else { :review }

pub fn show(screen: Screen) { @shown = screen }

pub fn show_spot(at: Size) {
  show(:review)
  cursor.pick(at)
  Window.scroll_into_view("spot")
}

pub var is_help_open = false

pub fn set_help_open(is_open: Bool) { @is_help_open = is_open }
