// Which of the desk's screens is showing.

pub table Screen | label: Str {
  door           | "Door"
  vote           | "Vote"
  minutes        | "Minutes"
  building       | "Building"
}

pub var showing = Screen.door

pub fn show(screen: Screen) {
  @showing = screen
  Window.scroll_to("top")
}
