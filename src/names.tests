// Giving a row a name. stage_label.tests has how a long one is shown.
import ./design { Design, Stage }
import ./samples { design_of, tug, uranus }
import ./screen { Screen, row_of, screen_of, table_in, to_stages_with_parts }

// Typing over a name

test "typing over a part's name renames it, and one u brings the name back" {
  name = each("Flex harness", "3U radiator", "power unit")
  var screen = Screen.new(uranus())
  text = screen.press("{name}\r")
  expect table_in(text, "Parts")[1] == "{name} Orbiter 310.000 15 356.500"
  expect screen.app.worksheet.design.parts.size == 10 and text.contains("Launch mass 3,881.360 kg")
  expect not screen.app.is_export_due
  expect screen.cursor_after("u") == "Structure" and screen.app.worksheet.design == uranus()
}

test "typing over a step's or a stage's name renames it" {
  expect row_of(screen_of(uranus(), "\tTrim burn\r"), "1.").starts_with("1. Trim burn Kick stage ")
  expect table_in(screen_of(uranus(), "{to_stages_with_parts}Bus\r"), "Stages")[1]
    .starts_with("Bus 8 15 ")
}

test "Esc gives up a name that was typed over, and a letter does nothing on another cell" {
  (to_cell, typed) = each(("", "Flex\x1b"), ("l", "F"), ("ll", "F"))
  var screen = Screen.new(uranus())
  expect screen.press(to_cell + typed) == screen_of(uranus(), to_cell)
  expect screen.app.worksheet.design == uranus() and not screen.app.is_export_due
}

test "x on a name still deletes its row" {
  expect screen_of(uranus(), "x").contains("Launch mass 2,646.161 kg")
}

const commands = "abcefhjklmqrsuxJK"

// Returns every ASCII letter and digit that isn't a command, and some from other scripts.
fn name_starts() -> List<Char> {
  ascii = List.filled_by(128, code => u8(code)).filter(byte => byte.is_letter() or byte.is_digit())
  ascii.filter(byte => not commands.has(byte)).map(byte => Char(byte)) + "éÖΔж探٣".char_list()
}

test "typing a name straight into a cell is the same as opening the cell first" {
  set_time_limit(120s)
  to_name = each("", "\t", to_stages_with_parts) + "j"
  typed = "{each(name_starts())}{commands}\r"
  var direct = Screen.new(uranus(), (80, 8)), opened = Screen.new(uranus(), (80, 8))
  expect direct.press(to_name + typed) == opened.press("{to_name}\r\x15{typed}")
  expect direct.app.worksheet.design == opened.app.worksheet.design
  expect direct.app.earlier.size == 1 and not direct.app.is_export_due
  expect not direct.session.has_quit()
}

test "off a name, or in an empty table, a letter that isn't a command does nothing" {
  (design, to_cell): (Design, Text) = if each(false, true) {
    (Design.new(), each("", "\t"))
  } else {
    (uranus(), each("", "\t", to_stages_with_parts) + "l".repeat(each(1..5)))
  }

  letters = name_starts().filter(key => not key.is_digit()).map(key => "{key}").join("")
  expect screen_of(design, to_cell + letters) == screen_of(design, to_cell)
}

// Keeping the stages' names apart

const name_taken = "Another stage has that name."

fn Screen.stage_names(self) -> List<Text> { @app.worksheet.design.stages.map(row => row.name) }

// Adds two stages to the tug, deletes the first of them, and adds another.
fn three_stages() -> Screen {
  var screen = Screen.new(tug())
  _ = screen.press("{to_stages_with_parts}a\ra\rkxa\r")
  screen
}

expect three_stages().stage_names() == ["Tug", "Stage 3", "Stage 4"]

test "a stage can't take another's name, and its dialog stays open for a different one" {
  var screen = three_stages()
  was = screen.stage_names()
  expect screen.press("\r\x15{each("Tug", "  Tug ")}\r").contains(name_taken)
  expect screen.app.mode == :cell and screen.stage_names() == was

  expect not screen.press("\x15tug\r").contains(name_taken)
  expect screen.app.mode == :browsing and screen.stage_names()[2] == "tug"
}

test "a new stage that's refused another's name keeps its stock one after Esc, until u" {
  var screen = Screen.new(tug())
  expect screen.press("{to_stages_with_parts}aTug\r").contains(name_taken)
    and screen.app.mode == :cell

  text = screen.press("\x1b")
  expect screen.stage_names() == ["Tug", "Stage 2"] and not text.contains(name_taken)
  expect row_of(text, "Stage 2").starts_with("Stage 2 10 ")

  _ = screen.press("u")
  expect screen.stage_names() == ["Tug"]
}

test "a file that repeats a stage's name opens, and either can be accepted as it is, or edited" {
  design = design_of([Stage { name: "Tug" }, Stage { name: each("Tug", " Tug ") }], [], [])
  var screen = Screen.new(design)
  expect not screen.press("{to_stages_with_parts}{each("", "j")}\r\r").contains(name_taken)
  expect screen.app.mode == :browsing and screen.app.worksheet.design == design

  expect table_in(screen.press("l5\rhBus\r"), "Stages").any(row => row.starts_with("Bus 5 "))
}
