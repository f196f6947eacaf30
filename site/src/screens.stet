// Which of the page's screens is on show.

pub table Screen | label: Str {
  board          | "Board"
  report         | "Report"
  setup          | "Setup"
}

pub var shown = Screen.board

pub fn show(screen: Screen) { @shown = screen }
