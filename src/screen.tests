// Types into the view, and reads what it draws. The tests of the screen share this.
import extra/term_ui as ui
import extra/tui
import ./app { App }
import ./design { Design }
import ./view

// The view with no terminal.
pub data Screen { app: App, session: ui.Session }

pub fn Screen.new(take design: Design, size: (Int, Int) = (80, 24)) -> Screen {
  Screen { app: App.new(design), session: ui.Session.new(size, view.theme) }
}

// Types the keys, and returns what's drawn after them.
fn Screen.frame(edit self, typed: Str) -> tui.Frame {
  @session.send_keys(typed, uses_alt: false)
  @session.render((edit provider) => with ui.View = edit provider { view.show(edit @app) })
}

pub fn Screen.press(edit self, typed: Str) -> Text { @frame(typed).text() }

pub fn Screen.cursor_after(edit self, typed: Str) -> Text {
  ui.highlighted_text(@frame(typed)).trim()
}

pub fn screen_of(take design: Design, typed: Str = "") -> Text {
  var screen = Screen.new(design)
  screen.press(typed)
}

// Both go from the parts, where the cursor starts, to the stages. Each is named for the table that
// it leaves in sight below them, on a screen that has room for only one.
pub const to_stages_with_parts = "\x1b[Z"  // Shift-Tab
pub const to_stages_with_sequence = "\t\t"

pub table Stroke | typed: Str {
  next_sheet     | "\t"
  down           | "j"
  last_row       | "\x1b[F"
  right          | "l"
  last_column    | "llll"
  left           | "h"
  enter          | "\r"
  escape         | "\x1b"
  digit          | "9"
  huge           | "9000\r"
  add            | "a"
  add_and_keep   | "a\r"
  add_burn       | "b\r"
  add_separation | "s\r"
  delete         | "x"
  move_down      | "J"
  move_up        | "K"
  margins        | "m"
  fix_tanks      | "f"
  capacity       | "c"
  undo           | "u"
  redo           | "r"
  help           | "?"
}

// Returns a line's words, with one space between them, and no borders.
pub fn squeezed(line: Str) -> Text { line.replace("│", " ").words().list().join(" ") }

// Returns the words of the first row that starts with this name.
pub fn row_of(text: Str, name: Str) -> Text {
  line = text.lines().first_where(each_line => each_line.starts_with("│{name}")) else return ""
  squeezed(line)
}

pub fn table_in(text: Str, title: Str) -> List<Text> {
  below = text.cut_text("╭ {title} ").1 else panic("there's no {title} table")
  below.cut_text("╰").0.lines()[1..].map(line => squeezed(line)).filter(line => not line.is_empty())
}
