// The keys that work in a table. The tests of `m` are in margins.tests, and those of `f` in
// fixed_tanks.tests.
import ./design { Design }
import ./samples { burn, design_of, part, stage, uranus }
import ./screen { Screen, Stroke, row_of, screen_of, to_stages_with_parts, to_stages_with_sequence }
import ./screen_model { kg }

// Moving the cursor

test "the cursor moves from cell to cell, and each sheet keeps its own" {
  var screen = Screen.new(uranus())
  expect screen.cursor_after("kh") == "Structure"
  expect screen.cursor_after("jll") == "175.000"
  expect screen.cursor_after("\x1b[F") == "135.000"
  expect screen.cursor_after("\t") == "1. Earth departure"
  expect screen.cursor_after("\x1b[B\x1b[C") == "Kick stage"
  expect screen.cursor_after("\tll") == "15"
  expect screen.cursor_after("llllll") == "0" and screen.app.field() == :system_margin
  expect screen.cursor_after("\x1b[Z\x1b[Z") == "135.000"
}

// Adding, moving and deleting rows

test "a mission is entered from nothing" {
  text = screen_of(Design.new(), "aBus\rll1000\rbCapture\rll1000\rl300\rc1500\r")
  expect text.contains("Launch mass 1,464.084 kg") and text.contains("Margin 35.916 kg")
}

test "a adds a row to whichever table has the cursor" {
  expect row_of(screen_of(uranus(), "\taTrim\r"), "2.").starts_with("2. Trim Kick stage 0 292 ")
  expect row_of(screen_of(uranus(), "{to_stages_with_sequence}aLander\r"), "Lander")
    .starts_with("Lander 10 0 ")
}

test "a burn that's added from the stages follows the sequence's own cursor" {
  var screen = Screen.new(uranus())
  expect screen.cursor_after("{to_stages_with_parts}j") == "Probe"

  text = screen.press("b\r")
  expect screen.app.sheet == :events and screen.cursor_after("") == "2. Burn"
  expect row_of(text, "2.").starts_with("2. Burn Kick stage 0 292 ")
  expect text.contains("Launch mass 3,881.360 kg")
}

test "dropping a stage before its burn is flagged, until that's put right" {
  expect screen_of(uranus(), "\tJ").contains("Step 2, Earth departure, needs Kick stage")
  expect screen_of(uranus(), "\tJK").contains("Launch mass 3,881.360 kg")
}

test "the Delete key deletes a row as x does, and one u brings it back" {
  var screen = Screen.new(uranus())
  text = screen.press(each("\x1b[3~", "\x1b[F\x1b[Hx"))  // The second is End, Home and x.
  expect not text.contains("Structure") and text.contains("Launch mass 2,646.161 kg")
  expect text.contains("That took 1,235.199 kg off the launch mass.")
  expect screen.press("u").contains("Launch mass 3,881.360 kg")
}

test "deleting the last row leaves the cursor on the one above" {
  var screen = Screen.new(uranus())
  expect screen.cursor_after("\x1b[Fx") == "Heat shield"
  expect screen.press("{to_stages_with_sequence}x")
    .contains("Move or delete this stage's parts and steps first.")
}

// Saying what an edit cost

test "a kilogram that's added moves the launch mass by its stage's cost" {
  text = screen_of(uranus(), "aDust counter\rll1\r")
  expect row_of(text, "Dust counter") == "Dust counter Orbiter 1.000 0 1.000"
  expect text.contains("3.465 kg") and text.contains("That added 3.46")
}

test "keeping the probe through a burn costs fuel" {
  text = screen_of(uranus(), "\tjjjJ")
  expect row_of(text, "5.").starts_with("5. Release probe") and text.contains("That added")
}

test "a new separation says what it took off the launch mass" {
  design = design_of([stage(), stage()], [part(1, 100)], [burn(1, 0), burn(0, 1000)])
  expect screen_of(design, "s").contains("That took 40.482 kg off the launch mass.")
}

test "whichever key moves the launch mass, the screen says by how much" (strokes: List<Stroke>) {
  events = [burn(1, 500), burn(0, 1000)]
  var screen = Screen.new(design_of([stage(10), stage(10)], [part(0, 50), part(1, 100)], events))
  for stroke in strokes.first_items(20) {
    before = screen.app.worksheet.outcome.launch()
    text = screen.press(stroke.typed)
    if before is some(was) and screen.app.worksheet.outcome.launch() is some(now) and now != was {
      verb = if now > was { "added" } else { "took" }
      expect text.contains("That {verb} {kg((now - was).abs())} kg")
    }
  }
}

// Undo and redo

test "undo goes back to the edit, and redo makes it again" {
  var screen = Screen.new(uranus())
  expect screen.cursor_after("jjx{to_stages_with_sequence}u") == "Avionics"
  expect screen.app.worksheet.design == uranus()
  expect screen.press("u").contains("nothing to undo")
  expect not screen.press("r").contains("Avionics")
  expect screen.press("uJr").contains("nothing to redo")
}

test "whatever is typed, on a screen of any size, it can all be undone" (
  strokes: List<Stroke>,
  is_new: Bool,
  columns: u8,
  rows: u8,
) {
  start = if is_new { Design.new() } else { uranus() }
  var screen = Screen.new(start, (1 + Int(columns) % 120, 1 + Int(rows) % 50))
  for stroke in strokes.first_items(40) { _ = screen.press(stroke.typed) }

  _ = screen.press("\x1b")
  _ = screen.press("u".repeat(screen.app.earlier.size))
  expect screen.app.worksheet.design == start
}
