// The dialogs, and what's typed in them. The tests of typing a name are in names.tests.
import ./samples { uranus }
import ./screen { Screen, row_of, screen_of, squeezed, to_stages_with_sequence }

// Editing a cell

test "Enter edits what's in the cell, and Esc or a blank leaves it" {
  expect row_of(screen_of(uranus(), "ll\r.5\r"), "Structure").contains(" 310.500 ")
  expect screen_of(uranus(), each("ll9\x1b", "ll\r\x15\r")) == screen_of(uranus(), "ll")
}

test "a dialog opens on the value that's there, so Enter or Esc changes nothing" {
  var screen = Screen.new(uranus())
  _ = screen.press(each("c\r", "\tl\r\r", "l\rj\x1b"))
  expect screen.app.mode == :browsing and screen.app.worksheet.design == uranus()
}

test "letters that are typed in a dialog aren't commands" {
  var screen = Screen.new(uranus())
  expect screen.cursor_after("\r qxa\r") == "Structure qxa"
  expect not screen.session.has_quit()
}

test "however long a name is, each of its dialogs says what to enter, and in what unit" {
  (to_row, to_cell, question) = each(
    ("", "ll", "before growth in kg"),
    ("", "lll", "allowance in %"),
    ("\t", "ll", "change in m/s"),
    ("\t", "lll", "impulse in s"),
    ("\t", "llll", "Speed margin in %"),
    (to_stages_with_sequence, "l", "as % of its fuel"),
    (to_stages_with_sequence, "ll", "allowance in %"),
    (to_stages_with_sequence, "lll", "Reserve fuel in %"),
    (to_stages_with_sequence, "llll", "System margin in %"),
  )

  longer = " and its bracket".repeat(each(0..5))
  expect screen_of(uranus(), "{to_row}\r{longer}\r{to_cell}\r").contains(question)
}

test "a part is moved to a stage that's chosen from a list" {
  text = screen_of(uranus(), each("l\rj\r", "l\r\x1b[B\r", "l\rjjjk\r"))
  expect row_of(text, "Structure").starts_with("Structure Probe") and text.contains("That took")
}

// Typing a number

test "a number that's refused can be mended" {
  var screen = Screen.new(uranus())
  expect screen.press("lll2000\r").contains("Enter 0 to 1,000 percent")
  expect screen.app.worksheet.design == uranus()
  expect screen.cursor_after("\x7f\r") == "200"
}

test "a sign or a comma that starts a number isn't dropped" {
  var screen = Screen.new(uranus())
  text = screen.press("ll{each("-5", ",5")}\r")
  expect screen.app.worksheet.design == uranus() and text.contains("Enter 0 to 1,000,000,000 kg")
}

test "typing a number straight into a cell is the same as opening the cell first" {
  typed = each("", "+", "-", ",", ".", "0", "7") + each("", ",", ".", "0") + "500\r"
  expect screen_of(uranus(), "ll{typed}") == screen_of(uranus(), "ll\r\x15{typed}")
}

// The help

test "help opens and closes" {
  expect screen_of(uranus(), "?").contains("undo, redo")
  expect screen_of(uranus(), each("?\x1b", "??", "?q")) == screen_of(uranus())
}

test "the help explains the three margins, and is whole at 80 by 24" {
  text = screen_of(uranus(), "?")
  expect ["speed margin:", "reserve fuel:", "system margin:"].all(term => text.contains(term))
  expect text.contains("Arrows") and text.contains("with no burns.") and not text.contains("…")
}

test "the help lists f, and keeps its title and its border at 80 by 24" {
  lines = screen_of(uranus(), "?").lines().map(line => squeezed(line))
  expect lines.any(line => line.contains("f on a stage, fix its tanks as a part"))
  expect lines[0].contains("Help (Esc closes it)")
  expect lines[22].contains("with no burns.") and lines[23].contains("╰")
}
