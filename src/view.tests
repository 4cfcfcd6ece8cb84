import ./design { Design, Stage }
import ./samples { Sketch, burn, design_of, named_tug, part, uranus }
import ./screen { Screen, Stroke, row_of, screen_of, table_in, to_stages }
import ./screen_model {
  Columns, figures_of, lines_for, margin_columns, part_columns, stage_columns, step_columns,
}
import ./statement

test "a tall screen shows every sheet" {
  var screen = Screen.new(uranus(), (100, 40))
  text = screen.press("")
  expect text.contains("+1 kg costs")
    and text.contains("Heat shield")
    and text.contains("Moon tour")
}

fn titles_in(text: Str) -> List<Text> {
  titles: List<Text> = ["Stages", "Parts", "Sequence"]
  titles.filter(title => text.contains("╭ {title} "))
}

test "under 34 rows the parts and the sequence take turns, and from 34 both are in sight" {
  var short_screen = Screen.new(uranus(), (80, 33)), tall = Screen.new(uranus(), (80, 34))
  for (typed, lower) in [("", "Parts"), ("\t", "Sequence"), ("\t", "Sequence")] {
    expect titles_in(short_screen.press(typed)) == ["Stages", lower]
    expect titles_in(tall.press(typed)) == ["Stages", "Parts", "Sequence"]
  }
}

test "a narrow screen keeps each stage's name and cost" {
  var screen = Screen.new(uranus(), (60, 18))
  expect row_of(screen.press(""), "Orbiter") == "Orbiter 8 15 797.849 3.465 kg"
}

// Names may be cut short, so this starts at the first column of numbers.
fn expect_whole_numbers(shown: [Text], columns: Columns, first_number: Size) {
  kept = columns[first_number..].filter(column => shown[0].contains(column.0))
  expect kept.last() == columns.last()

  expected = lines_for(kept)
  expect shown.size == expected.size
  for row, line in shown { expect line.ends_with(" {expected[row]}") }
}

test "from 60 columns up, a figure is whole or left out, and the cost is never left out" (
  sketch: Sketch,
  extra_width: u8,
) {
  design = sketch.design()
  var screen = Screen.new(design, (60 + Int(extra_width) % 40, 40))
  text = screen.press("")
  expect_whole_numbers(table_in(text, "Stages"), stage_columns(design, figures_of(design)), 1)
  expect_whole_numbers(table_in(text, "Parts"), part_columns(design), 2)
  expect_whole_numbers(table_in(text, "Sequence"), step_columns(design, figures_of(design)), 2)

  margins = screen.press("m\tllll")
  expect_whole_numbers(table_in(margins, "Stages"), margin_columns(design, figures_of(design)), 1)
  expect_whole_numbers(table_in(margins, "Sequence"), step_columns(design, figures_of(design)), 2)
}

test "on a short screen, the row that x would delete and NOT SAVED are in sight" {
  var screen = Screen.new(uranus(), (80, each(12, 9)))
  screen.app.record_save("the disk is full")
  expect screen.cursor_after("j") == "Power"
  expect screen.press("").contains("NOT SAVED")
}

test "from 10 rows up, whatever is typed, the cursor's cell and NOT SAVED are in sight" (
  sketch: Sketch,
  strokes: List<Stroke>,
  extra_rows: u8,
) {
  var screen = Screen.new(sketch.design(), (80, 10 + Int(extra_rows) % 30))
  var tall = Screen.new(sketch.design(), (80, 70))
  typed = strokes.first_items(10).map(stroke => stroke.typed).join("")
  _ = (screen.press(typed), tall.press(typed))

  screen.app.record_save("the disk is full")
  expect screen.cursor_after("\x1b") == tall.cursor_after("\x1b")
  expect screen.press("").contains("NOT SAVED")
}

test "typing over a part's name renames it, and one u brings the name back" {
  name = each("Flex harness", "3U radiator", "power unit")
  var screen = Screen.new(uranus())
  text = screen.press("{name}\r")
  expect table_in(text, "Parts")[1] == "{name} Orbiter 310.000 15 356.500"
  expect screen.app.worksheet.design.parts.size == 10 and text.contains("Launch mass 3,881.360 kg")
  expect not screen.app.is_export_due
  expect screen.cursor_after("u") == "Structure" and screen.app.worksheet.design == uranus()
}

test "typing over a step's or a stage's name renames it" {
  expect row_of(screen_of(uranus(), "\tTrim burn\r"), "1.").starts_with("1. Trim burn Kick stage ")
  expect table_in(screen_of(uranus(), "{to_stages}Bus\r"), "Stages")[1].starts_with("Bus 8 15 ")
}

test "Esc gives up a name that was typed over, and a letter does nothing on another cell" {
  (to_cell, typed) = each(("", "Flex\x1b"), ("l", "F"), ("ll", "F"))
  var screen = Screen.new(uranus())
  expect screen.press(to_cell + typed) == screen_of(uranus(), to_cell)
  expect screen.app.worksheet.design == uranus() and not screen.app.is_export_due
}

test "x on a name still deletes its row" {
  expect screen_of(uranus(), "x").contains("Launch mass 2,646.161 kg")
}

const commands = "abcefhjklmqrsuxJK"

// Returns every ASCII letter and digit that isn't a command, and some from other scripts.
fn name_starts() -> List<Char> {
  ascii = List.filled_by(128, code => u8(code)).filter(byte => byte.is_letter() or byte.is_digit())
  ascii.filter(byte => not commands.has(byte)).map(byte => Char(byte)) + "éÖΔж探٣".char_list()
}

test "typing a name straight into a cell is the same as opening the cell first" {
  set_time_limit(120s)
  to_name = each("", "\t", to_stages) + "j"
  typed = "{each(name_starts())}{commands}\r"
  var direct = Screen.new(uranus(), (80, 8)), opened = Screen.new(uranus(), (80, 8))
  expect direct.press(to_name + typed) == opened.press("{to_name}\r\x15{typed}")
  expect direct.app.worksheet.design == opened.app.worksheet.design
  expect direct.app.earlier.size == 1 and not direct.app.is_export_due
  expect not direct.session.has_quit()
}

test "off a name, or in an empty table, a letter that isn't a command does nothing" {
  (design, to_cell): (Design, Text) = if each(false, true) {
    (Design.new(), each("", "\t"))
  } else {
    (uranus(), each("", "\t", to_stages) + "l".repeat(each(1..5)))
  }

  letters = name_starts().filter(key => not key.is_digit()).map(key => "{key}").join("")
  expect screen_of(design, to_cell + letters) == screen_of(design, to_cell)
}

// The example, with its heat shield on a second probe.
fn two_probes() -> Screen {
  var screen = Screen.new(uranus())
  _ = screen.press("{to_stages}jAtmospheric probe 1\raAtmospheric probe 2\r")
  _ = screen.press("\t\x1b[Fkl\r\x1b[F\r")
  screen
}

test "a stage's long name keeps its end in all three tables, and is whole in the design" {
  var screen = two_probes()
  text = screen.press("")
  expect text.contains("Launch mass 4,138.100 kg")

  stages = table_in(text, "Stages")
  expect stages[2].starts_with("Atmos") and stages[2].contains("…be 1 0 0 ")
  expect stages[3].starts_with("Kick stage 9 ") and stages[4].contains("…be 2 10 0 ")
  expect row_of(text, "Descent module").contains("…be 1 121.000 ")
  expect row_of(text, "Heat shield").contains("…be 2 147.000 ")
  expect row_of(text, "Motor").contains(" Kick stage 135.000 ")

  steps = screen.press("\t")
  expect row_of(steps, "4.").contains("…be 1 drop ")
  expect row_of(steps, "2.").contains(" Kick stage drop ")

  worksheet = screen.app.worksheet.value
  for written_out in [worksheet.design.to_json(), statement.to_csv(worksheet, "probes.json")] {
    expect ["1", "2"].all(number => written_out.contains("Atmospheric probe {number}"))
  }
}

// Returns what's shown of a stage's name in the cell that these keys go to.
fn stage_cell(name: Str, to_cell: Str, columns: Int) -> Text {
  var screen = Screen.new(design_of([Stage { name }], [part(0, 1)], [burn(0, 1)]), (columns, 24))
  screen.cursor_after(to_cell)
}

test "in any table at any width, a stage's name is whole, or else keeps as much of its end as fits" (
  extra_columns: u8,
  extra_letters: u8,
) {
  (to_cell, columns) = (each(to_stages, "l", "\tl"), 30 + Int(extra_columns) % 70)
  room = stage_cell("W".repeat(100), to_cell, columns).char_count()
  for size in [max(room, 1), room + 1, 1 + Int(extra_letters) % 60] {
    name = "abcdefghijklmnopqrstuvwxyz".repeat(4).first_bytes(size)
    expect stage_cell(name, to_cell, columns)
      == if size <= room {
        name
      } else if room > 4 {
        "{name.first_bytes(room - 5)}…{name.last_bytes(4)}"
      } else {
        name.last_bytes(room)
      }
  }
}

test "a stage's name keeps its last four characters, whatever room they take" {
  start = each("Probe ", "探査機", "e\u{301}", "a\tb", "🛰️").repeat(30)
  end = each("be 1", "探査機1", "e\u{301}e\u{301}e\u{301}1", "🚀🚀🚀1")
  expect stage_cell(start + end, each(to_stages, "l", "\tl"), each(80, 81)).ends_with("…{end}")
}

test "a long name keeps its end in the list that a stage is chosen from" {
  stages = ["1", "2"].map(number => Stage { name: "Atmospheric ".repeat(6) + "probe {number}" })
  list = screen_of(design_of(stages, [part(0, 1)], []), "l\r").cut_text("Which stage?").1 else ""
  expect list.lines()[1].contains("…be 1") and list.lines()[2].contains("…be 2")
}

const name_taken = "Another stage has that name."

fn Screen.stage_names(self) -> List<Text> { @app.worksheet.design.stages.map(row => row.name) }

// Adds two stages to the tug, deletes the first of them, and adds another.
fn three_stages() -> Screen {
  var screen = Screen.new(named_tug())
  _ = screen.press("{to_stages}a\ra\rkxa\r")
  screen
}

expect three_stages().stage_names() == ["Tug", "Stage 3", "Stage 4"]

test "a stage can't take another's name, and its dialog stays open for a different one" {
  var screen = three_stages()
  was = screen.stage_names()
  expect screen.press("\r\x15{each("Tug", "  Tug ")}\r").contains(name_taken)
  expect screen.app.mode == :cell and screen.stage_names() == was

  expect not screen.press("\x15tug\r").contains(name_taken)
  expect screen.app.mode == :browsing and screen.stage_names()[2] == "tug"
}

test "a new stage that's refused another's name keeps its stock one after Esc, until u" {
  var screen = Screen.new(named_tug())
  expect screen.press("{to_stages}aTug\r").contains(name_taken) and screen.app.mode == :cell

  text = screen.press("\x1b")
  expect screen.stage_names() == ["Tug", "Stage 2"] and not text.contains(name_taken)
  expect row_of(text, "Stage 2").starts_with("Stage 2 10 ")

  _ = screen.press("u")
  expect screen.stage_names() == ["Tug"]
}

test "a file that repeats a stage's name opens, and either can be accepted as it is, or edited" {
  design = design_of([Stage { name: "Tug" }, Stage { name: each("Tug", " Tug ") }], [], [])
  var screen = Screen.new(design)
  expect not screen.press("{to_stages}{each("", "j")}\r\r").contains(name_taken)
  expect screen.app.mode == :browsing and screen.app.worksheet.design == design

  expect table_in(screen.press("l5\rhBus\r"), "Stages").any(row => row.starts_with("Bus 5 "))
}
