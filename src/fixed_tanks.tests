// Fixing a stage's tanks with `f`, on the screen. edits.tests has the arithmetic.
import ./design { Stage }
import ./samples { burn, part, separation, tug }
import ./screen {
  Screen, row_of, screen_of, table_in, to_stages_with_parts, to_stages_with_sequence,
}
import ./screen_model { figures_of }

// What it does

test "f turns a stage's tanks into a part, and leaves the cursor and the launch mass alone" {
  var screen = Screen.new(tug())
  expect row_of(screen.press(to_stages_with_parts), "Tug")
    == "Tug 10 0 1,000.000 42.190 421.894 1.464 kg"

  text = screen.press("f")
  expect text.contains("The tanks of Tug are now a part.")
    and screen.app.notice?.is_warning == false
  expect table_in(text, "Parts")[2..] == ["Fixed tanks Tug 42.190 0 42.190"]
  expect row_of(text, "Tug") == "Tug 0 0 1,042.190 0.000 421.894 1.405 kg"
  expect text.contains("Launch mass 1,464.084 kg") and screen.cursor_after("") == "Tug"
}

test "f works on the page of margins, and leaves them as they were" {
  var screen = Screen.new(tug(reserve: 3))
  expect row_of(screen.press("{to_stages_with_parts}llll20\r"), "Tug")
    == "Tug 3 20 15.540 210.671 1.798 kg"

  text = screen.press("f")
  expect row_of(text, "Fixed tanks") == "Fixed tanks Tug 53.353 0 53.353"
  expect row_of(text, "Tug") == "Tug 3 20 15.540 210.671 1.707 kg"
  expect text.contains("Launch mass 1,797.551 kg") and screen.app.field() == :system_margin
}

test "fixed tanks go at the end of the parts, and are dropped with their own stage" {
  var design = tug()
  design.push_stage(Stage { name: "Kick", tank_percent: 8 })
  design.insert_part(0, part(1, 100))
  design.insert_event(0, burn(1, 1500, 290))
  design.insert_event(1, separation(1))

  var screen = Screen.new(design, (80, 40))
  start = screen.press("{to_stages_with_sequence}j")
  expect row_of(start, "Tug").ends_with(" 2.627 kg")
    and row_of(start, "Kick").ends_with(" 1.794 kg")

  text = screen.press("f")
  expect text.contains("The tanks of Kick are now a part.") and screen.cursor_after("") == "Kick"
  expect table_in(text, "Parts")[3..] == ["Fixed tanks Kick 92.026 0 92.026"]
  expect row_of(text, "2.") == "2. Drop Kick drop 192.026 1,464.084"
  expect row_of(text, "Tug") == "Tug 10 0 1,000.000 42.190 421.894 2.481 kg"
  expect row_of(text, "Kick").ends_with(" 1.695 kg") and text.contains("Launch mass 2,806.424 kg")
}

test "a stage can be given tanks again, and have those fixed too" {
  text = screen_of(tug(), "{to_stages_with_parts}fl10\rf")
  expect table_in(text, "Parts")[2..]
    == ["Fixed tanks Tug 42.190 0 42.190", "Fixed tanks Tug 43.970 0 43.970"]
}

// When it's refused

test "f is refused with a warning if the design is flagged, or the tanks are too heavy" {
  var heavy = tug(6000)
  heavy.set_part(0, part(0, 1_000_000_000))
  expect figures_of(heavy)?.sizing.tanks == [2_017_725_012_728]

  (design, warning) = each(
    (tug(6000, reserve: 5), "A flagged design has no tank sizes."),
    (heavy, "These tanks are too heavy for one part."),
  )

  var screen = Screen.new(design)
  expect screen.press("{to_stages_with_sequence}f").contains(warning)
    and screen.app.notice?.is_warning == true
  expect screen.app.worksheet.design == design and screen.app.saving == :untouched
}

test "f does nothing in the parts or the sequence, and is a letter in a name" {
  to_sheet = each("", "\t")
  var screen = Screen.new(tug())
  expect screen.press("{to_sheet}f") == screen_of(tug(), to_sheet)
  expect screen.app.worksheet.design == tug()
  expect row_of(screen_of(tug(), "{to_stages_with_sequence}\rf\r"), "Tug")
    .starts_with("Tugf 10 0 1,000.000 ")
}

// Undoing it

test "a second f is refused, one u undoes the first, and the part is edited like any other" {
  var screen = Screen.new(tug())
  start = screen.press(to_stages_with_sequence)
  expect screen.press("ff").contains("This stage has no tanks to fix.")
  expect screen.press("u") == start and screen.app.worksheet.design == tug()

  text = screen.press("r")
  expect row_of(text, "Tug") == "Tug 0 0 1,042.190 0.000 421.894 1.405 kg"
  expect text.contains("Launch mass 1,464.084 kg")
  expect screen.press("\tjll50\r").contains("Launch mass 1,475.056 kg")
}

// An undo only moves the cursor of its own sheet, which here is the stages.
test "undoing f doesn't strand the parts' cursor on the part that's gone, on a screen of any size" {
  var screen = Screen.new(tug(), (each(1, 80), each(1, 4, 9, 24, 40)))
  _ = screen.press("{to_stages_with_sequence}f\tj")
  expect screen.app.sheet == :parts and screen.app.cursor().row == 1

  _ = screen.press("\tu\tx")
  expect screen.app.worksheet.design.parts.is_empty()
}
