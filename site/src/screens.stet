// Which of the page's screens is showing.

pub table Screen | title: Str {
  list           | "Mailing list"
  card           | "Rate card"
  floor          | "Sorting floor"
  labels         | "Tray labels"
  postage        | "Postage"
  misses         | "Near misses"
}

pub var current = Screen.floor

pub fn show(screen: Screen) { @current = screen }
