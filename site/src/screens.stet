// Which of the page's screens is showing.
pub table Screen | title: Str {
  matrix         | "Matrix"
  menu           | "Online menu"
  supplier       | "Supplier change"
  guest          | "A guest asks"
}

pub var current = Screen.matrix

pub fn show(screen: Screen) { @current = screen }
