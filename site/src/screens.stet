// Which of the desk's screens is showing.
import ./desk
import ./rules/meeting { Meeting }

pub table Screen | label: Str {
  door           | "Door"
  vote           | "Vote"
  minutes        | "Minutes"
  agenda         | "Agenda"
  building       | "Building"
}

pub var showing = first_screen(desk.current)

pub fn show(screen: Screen) {
  @showing = screen
  Window.scroll_to("top")
}

// Puts another meeting on the desk.
pub fn begin(other: Meeting) {
  desk.replace_with(other)
  show(first_screen(other))
}

fn first_screen(shown: Meeting) -> Screen {
  if shown.open_vote is not none { return :vote }
  if shown.register.apartments.is_empty() { :building } else { :door }
}
