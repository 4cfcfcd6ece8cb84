import ./design { Design }
import ./samples { burn, design_of, part, stage, uranus }

// The view with no terminal.
type Screen { app: App, session: ui.Session }

fn Screen.new(take design: Design, size: (Int, Int) = (80, 24)) -> Screen {
  Screen { app: App.new(design), session: ui.Session.new(size, theme) }
}

// Types the keys, and returns what's drawn after them.
fn Screen.frame(edit self, typed: Str) -> tui.Frame {
  @session.send_keys(typed, uses_alt: false)
  @session.render((edit provider) => with ui.View = edit provider { show(edit @app) })
}

fn Screen.press(edit self, typed: Str) -> Text { @frame(typed).text() }
fn Screen.cursor_after(edit self, typed: Str) -> Text { ui.highlighted_text(@frame(typed)).trim() }

fn screen_of(take design: Design, typed: Str = "") -> Text {
  var screen = Screen.new(design)
  screen.press(typed)
}

// Returns the words of the first row that starts with this name, with one space between them.
fn row_of(text: Str, name: Str) -> Text {
  line = text.lines().first_where(each_line => each_line.starts_with("│{name}")) else return ""
  line.replace("│", " ").words().list().join(" ")
}

test "the screen has the launch mass, and each stage's, part's and step's figures" {
  text = screen_of(uranus())
  expect text.contains("Launch mass 3,881.360 kg")
  expect row_of(text, "Orbiter") == "Orbiter 8 15 851.540 73.403 797.849 3.465 kg"
  expect row_of(text, "Camera") == "Camera Orbiter 31.200 25 39.000"

  steps = screen_of(uranus(), "\t")
  expect row_of(steps, "4.") == "4. Release probe Probe drop 328.950 1,466.522"
  expect row_of(steps, "5.") == "5. Orbit insertion Orbiter 1,080 321 425.908 1,040.614"
}

test "the margin is shown, or how far over the launcher's capacity the design is" {
  parts = [part(0, 100)]
  expect screen_of(design_of([stage()], parts, [], 300))
    .contains("Margin 200.000 kg, 66.66% of 300")
  expect screen_of(design_of([stage()], parts, [], 99.999)).contains("OVER by 0.001 kg, 0.01% of")
  expect screen_of(design_of([stage()], parts, [], 0)).contains("OVER by 100.000 kg of 0.000")
  expect screen_of(design_of([stage()], [], [], 0)).contains("Margin 0.000 kg of 0.000")
  expect screen_of(design_of([stage()], parts, [])).contains("No margin yet")
}

test "a flagged design shows no launch mass, margin, fuel or cost" {
  text = screen_of(design_of([stage(10)], [part(0, 100)], [burn(0, 8000)], 5000), "\t")
  expect text.contains("FLAGGED") and text.contains("don't settle")
  expect not text.contains("Launch mass") and not text.contains("Margin")
  expect text.count(sheets.no_figure) == 6
}

test "a stage that couldn't carry a kilogram says so" {
  text = screen_of(design_of([stage(10)], [], [burn(0, 8000)]))
  expect text.contains("too high")
}

test "the cursor moves from cell to cell, and each sheet keeps its own" {
  var screen = Screen.new(uranus())
  expect screen.cursor_after("kh") == "Structure"
  expect screen.cursor_after("jll") == "175.000"
  expect screen.cursor_after("\x1b[F") == "135.000"
  expect screen.cursor_after("\t") == "1. Earth departure"
  expect screen.cursor_after("\x1b[B\x1b[C") == "Kick stage"
  expect screen.cursor_after("\tllllll") == "15"
  expect screen.cursor_after("\x1b[Z\x1b[Z") == "135.000"
}

test "a tall screen shows every sheet" {
  var screen = Screen.new(uranus(), (100, 40))
  text = screen.press("")
  expect text.contains("+1 kg costs")
    and text.contains("Heat shield")
    and text.contains("Moon tour")
}

test "a kilogram that's added moves the launch mass by its stage's cost" {
  text = screen_of(uranus(), "aDust counter\rll1\r")
  expect row_of(text, "Dust counter") == "Dust counter Orbiter 1.000 0 1.000"
  expect text.contains("3.465 kg") and text.contains("That added 3.46")
}

test "a mission is entered from nothing" {
  text = screen_of(Design.new(), "aBus\rll1000\rbCapture\rll1000\rl300\rc1500\r")
  expect text.contains("Launch mass 1,464.084 kg") and text.contains("Margin 35.916 kg")
}

test "Enter edits what's in the cell, and Esc or a blank leaves it" {
  expect row_of(screen_of(uranus(), "ll\r.5\r"), "Structure").contains(" 310.500 ")
  expect screen_of(uranus(), each("ll9\x1b", "ll\r\x15\r")) == screen_of(uranus(), "ll")
}

test "letters that are typed in a dialog aren't commands" {
  var screen = Screen.new(uranus())
  expect screen.cursor_after("\r qxa\r") == "Structure qxa"
  expect not screen.session.has_quit()
}

test "a number that's refused can be mended" {
  var screen = Screen.new(uranus())
  expect screen.press("lll2000\r").contains("Enter 0 to 1,000 percent")
  expect screen.app.worksheet.design == uranus()
  expect screen.cursor_after("\x7f\r") == "200"
}

test "a part is moved to a stage that's chosen from a list" {
  text = screen_of(uranus(), each("l\rj\r", "l\r\x1b[B\r", "l\rjjjk\r"))
  expect row_of(text, "Structure").starts_with("Structure Probe") and text.contains("That took")
}

test "keeping the probe through a burn costs fuel" {
  text = screen_of(uranus(), "\tjjjJ")
  expect row_of(text, "5.").starts_with("5. Release probe") and text.contains("That added")
}

test "dropping a stage before its burn is flagged, until that's put right" {
  expect screen_of(uranus(), "\tJ").contains("Step 2, Earth departure, needs Kick stage")
  expect screen_of(uranus(), "\tJK").contains("Launch mass 3,881.360 kg")
}

test "deleting the last row leaves the cursor on the one above" {
  var screen = Screen.new(uranus())
  expect screen.cursor_after("\x1b[Fx") == "Heat shield"
  expect screen.press("\t\tx").contains("Move or delete this stage's parts and steps first.")
}

test "undo goes back to the edit, and redo makes it again" {
  var screen = Screen.new(uranus())
  expect screen.cursor_after("jjx\t\tu") == "Avionics"
  expect screen.app.worksheet.design == uranus()
  expect screen.press("u").contains("nothing to undo")
  expect not screen.press("r").contains("Avionics")
  expect screen.press("uJr").contains("nothing to redo")
}

test "help opens and closes" {
  expect screen_of(uranus(), "?").contains("undo, redo")
  expect screen_of(uranus(), each("?\x1b", "??", "?q")) == screen_of(uranus())
}

table Stroke     | typed: Str {
  next_sheet     | "\t"
  down           | "j"
  last_row       | "\x1b[F"
  right          | "l"
  left           | "h"
  enter          | "\r"
  escape         | "\x1b"
  digit          | "9"
  huge           | "9000\r"
  add            | "a"
  add_and_keep   | "a\r"
  add_burn       | "b\r"
  add_separation | "s\r"
  delete         | "x"
  move_down      | "J"
  move_up        | "K"
  capacity       | "c"
  undo           | "u"
  redo           | "r"
  help           | "?"
}

test "whatever is typed, on a screen of any size, it can all be undone" (
  strokes: List<Stroke>,
  is_new: Bool,
  columns: u8,
  rows: u8,
) {
  start = if is_new { Design.new() } else { uranus() }
  var screen = Screen.new(start, (1 + Int(columns) % 120, 1 + Int(rows) % 50))
  for stroke in strokes.first_items(40) { _ = screen.press(stroke.typed) }

  _ = screen.press("\x1b")
  _ = screen.press("u".repeat(screen.app.earlier.size))
  expect screen.app.worksheet.design == start
}

test "a narrow screen keeps each stage's name and cost" {
  var screen = Screen.new(uranus(), (60, 18))
  expect row_of(screen.press(""), "Orbiter") == "Orbiter 8 15 797.849 3.465 kg"
}
