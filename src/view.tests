import ./design { Design, Stage }
import ./samples {
  Sketch, burn, design_of, named_tug, part, separation, stage, tug, uranus, uranus_with_margins,
}
import ./screen { Screen, Stroke, row_of, screen_of, table_in, to_stages }
import ./screen_model {
  Columns, figures_of, lines_for, margin_columns, part_columns, stage_columns, step_columns,
}
import ./statement

test "a tall screen shows every sheet" {
  var screen = Screen.new(uranus(), (100, 40))
  text = screen.press("")
  expect text.contains("+1 kg costs")
    and text.contains("Heat shield")
    and text.contains("Moon tour")
}

fn titles_in(text: Str) -> List<Text> {
  titles: List<Text> = ["Stages", "Parts", "Sequence"]
  titles.filter(title => text.contains("╭ {title} "))
}

test "under 34 rows the parts and the sequence take turns, and from 34 both are in sight" {
  var short_screen = Screen.new(uranus(), (80, 33)), tall = Screen.new(uranus(), (80, 34))
  for (typed, lower) in [("", "Parts"), ("\t", "Sequence"), ("\t", "Sequence")] {
    expect titles_in(short_screen.press(typed)) == ["Stages", lower]
    expect titles_in(tall.press(typed)) == ["Stages", "Parts", "Sequence"]
  }
}

test "a narrow screen keeps each stage's name and cost" {
  var screen = Screen.new(uranus(), (60, 18))
  expect row_of(screen.press(""), "Orbiter") == "Orbiter 8 15 797.849 3.465 kg"
}

// Names may be cut short, so this starts at the first column of numbers.
fn expect_whole_numbers(shown: [Text], columns: Columns, first_number: Size) {
  kept = columns[first_number..].filter(column => shown[0].contains(column.0))
  expect kept.last() == columns.last()

  expected = lines_for(kept)
  expect shown.size == expected.size
  for row, line in shown { expect line.ends_with(" {expected[row]}") }
}

test "from 60 columns up, a figure is whole or left out, and the cost is never left out" (
  sketch: Sketch,
  extra_width: u8,
) {
  design = sketch.design()
  var screen = Screen.new(design, (60 + Int(extra_width) % 40, 40))
  text = screen.press("")
  expect_whole_numbers(table_in(text, "Stages"), stage_columns(design, figures_of(design)), 1)
  expect_whole_numbers(table_in(text, "Parts"), part_columns(design), 2)
  expect_whole_numbers(table_in(text, "Sequence"), step_columns(design, figures_of(design)), 2)

  margins = screen.press("m\tllll")
  expect_whole_numbers(table_in(margins, "Stages"), margin_columns(design, figures_of(design)), 1)
  expect_whole_numbers(table_in(margins, "Sequence"), step_columns(design, figures_of(design)), 2)
}

test "on a short screen, the row that x would delete and NOT SAVED are in sight" {
  var screen = Screen.new(uranus(), (80, each(12, 9)))
  screen.app.record_save("the disk is full")
  expect screen.cursor_after("j") == "Power"
  expect screen.press("").contains("NOT SAVED")
}

test "from 10 rows up, whatever is typed, the cursor's cell and NOT SAVED are in sight" (
  sketch: Sketch,
  strokes: List<Stroke>,
  extra_rows: u8,
) {
  var screen = Screen.new(sketch.design(), (80, 10 + Int(extra_rows) % 30))
  var tall = Screen.new(sketch.design(), (80, 70))
  typed = strokes.first_items(10).map(stroke => stroke.typed).join("")
  _ = (screen.press(typed), tall.press(typed))

  screen.app.record_save("the disk is full")
  expect screen.cursor_after("\x1b") == tall.cursor_after("\x1b")
  expect screen.press("").contains("NOT SAVED")
}

test "a speed margin leaves the speed change as it was typed, and is undone like any cell" {
  var screen = Screen.new(tug())
  text = screen.press("\tllll5\r")
  expect row_of(text, "1.") == "1. Burn Stage 1,000 300 5 448.114 1,044.812"
  expect text.contains("Launch mass 1,492.926 kg") and text.contains("That added 28.842 kg")
  expect screen.press("u").contains("Launch mass 1,464.084 kg")
  expect screen.press("1,000.01\r").contains("Enter 0 to 1,000 percent")
  expect screen.app.worksheet.design == tug()
}

test "a separation has no speed margin to edit" {
  var screen = Screen.new(uranus())
  expect screen.press("\tjllll{each("\r", "5")}").contains("A separation has no")
  expect screen.app.mode == :browsing
}

test "a narrow screen only makes room for a speed margin while the cursor is on it" {
  var screen = Screen.new(uranus(), (60, 24))
  expect row_of(screen.press("\t"), "5.").ends_with(" 1,080 321 425.908 1,040.614")
  expect row_of(screen.press("llll"), "5.").ends_with(" 1,080 0 425.908 1,040.614")
  expect row_of(screen.press(each("h", "\t")), "5.").ends_with(" 1,080 321 425.908 1,040.614")
}

test "from any table, m shows the stages' margins, and then their other figures again" {
  var screen = Screen.new(uranus_with_margins())
  usual = screen.press(each("", "\t", "\t\t"))
  expect row_of(usual, "Orbiter") == "Orbiter 8 15 851.540 107.973 1,139.429 4.779 kg"

  text = screen.press("m")
  expect row_of(text, "Orbiter") == "Orbiter 3 20 34.183 191.903 4.779 kg"
  expect row_of(text, "Probe") == "Probe 0 20 0.000 65.790 2.603 kg"
  expect row_of(text, "Kick stage") == "Kick stage 1 5 20.958 17.090 1.902 kg"
  expect screen.press("m") == usual
}

test "a stage's margin says what it added, and undo goes back to its cell" {
  var screen = Screen.new(tug())
  text = screen.press("\t\t{each("m", "lll")}3\r")
  expect table_in(text, "Stages")[1] == "Stage 3 0 12.836 0.000 1.485 kg"
  expect text.contains("Launch mass 1,484.756 kg") and text.contains("That added 20.672 kg")
  expect screen.press("m\tu").contains("That took 20.672 kg") and screen.app.field() == :reserve
}

test "a flagged design shows no reserve or system margin in kg" {
  text = screen_of(tug(6000, reserve: 3), "m\t\t5\r")
  expect text.contains("don't settle") and not text.contains("Launch mass")
  expect table_in(text, "Stages")[1] == "Stage 5 0 — — —"
}

test "however narrow the screen, a margin doesn't cut a last figure that was whole" {
  (to_sheet, title, figure) = each(("\t", "Sequence", "3,099.597"), ("\t\t", "Stages", "4.779 kg"))
  var screen = Screen.new(uranus_with_margins(), (each(20..70), 24))
  if not table_in(screen.press(to_sheet), title)[1].ends_with(figure) { return }

  for keys in ["lll", "l"] {
    expect table_in(screen.press(keys), title)[1].ends_with(figure)
  }

  expect screen.cursor_after("") == if title == "Stages" { "20" } else { "2" }
}

test "at 80 by 24, the costs of up to 13 stages are in sight while any margin is edited" {
  count = each(1, 6, 7, 13)
  var screen = Screen.new(design_of(List.filled(count, stage()), [], [burn(0, 40_000)]))

  // The stages may have been scrolled to their end.
  _ = screen.press("\t\t" + each("", "\x1b[F"))
  for keys in [each("lll", "llll", "\t\tllll"), "2000", "\r"] {
    expect screen.press(keys).count("803,085.267 kg") == count
  }

  expect screen.press("").contains("Enter 0 to 1,000 percent")
}

test "however much room the stages take, the speed margin at the cursor is in sight" {
  stages = List.filled(each(13, 14, 19, 20), stage())
  design = design_of(stages, [], List.filled(20, burn(0, 1)) + [burn(0, 1, margin: 7.5)])
  var screen = Screen.new(design, (80, each(23, 24, 33, 34)))
  _ = screen.press("\t\x1b[F")
  expect screen.cursor_after("llll") == "7.5"
}

test "f turns a stage's tanks into a part, and leaves the cursor and the launch mass alone" {
  var screen = Screen.new(named_tug())
  expect row_of(screen.press(to_stages), "Tug") == "Tug 10 0 1,000.000 42.190 421.894 1.464 kg"

  text = screen.press("f")
  expect text.contains("The tanks of Tug are now a part.")
    and screen.app.notice?.is_warning == false
  expect table_in(text, "Parts")[2..] == ["Fixed tanks Tug 42.190 0 42.190"]
  expect row_of(text, "Tug") == "Tug 0 0 1,042.190 0.000 421.894 1.405 kg"
  expect text.contains("Launch mass 1,464.084 kg") and screen.cursor_after("") == "Tug"
}

test "a second f is refused, one u undoes the first, and the part is edited like any other" {
  var screen = Screen.new(named_tug())
  start = screen.press("\t\t")
  expect screen.press("ff").contains("This stage has no tanks to fix.")
  expect screen.press("u") == start and screen.app.worksheet.design == named_tug()

  text = screen.press("r")
  expect row_of(text, "Tug") == "Tug 0 0 1,042.190 0.000 421.894 1.405 kg"
  expect text.contains("Launch mass 1,464.084 kg")
  expect screen.press("\tjll50\r").contains("Launch mass 1,475.056 kg")
}

test "f works on the page of margins, and leaves them as they were" {
  var screen = Screen.new(named_tug(reserve: 3))
  expect row_of(screen.press("{to_stages}llll20\r"), "Tug") == "Tug 3 20 15.540 210.671 1.798 kg"

  text = screen.press("f")
  expect row_of(text, "Fixed tanks") == "Fixed tanks Tug 53.353 0 53.353"
  expect row_of(text, "Tug") == "Tug 3 20 15.540 210.671 1.707 kg"
  expect text.contains("Launch mass 1,797.551 kg") and screen.app.field() == :system_margin
}

test "fixed tanks go at the end of the parts, and are dropped with their own stage" {
  var design = named_tug()
  design.push_stage(Stage { name: "Kick", tank_percent: 8 })
  design.insert_part(0, part(1, 100))
  design.insert_event(0, burn(1, 1500, 290))
  design.insert_event(1, separation(1))

  var screen = Screen.new(design, (80, 40))
  start = screen.press("\t\tj")
  expect row_of(start, "Tug").ends_with(" 2.627 kg")
    and row_of(start, "Kick").ends_with(" 1.794 kg")

  text = screen.press("f")
  expect text.contains("The tanks of Kick are now a part.") and screen.cursor_after("") == "Kick"
  expect table_in(text, "Parts")[3..] == ["Fixed tanks Kick 92.026 0 92.026"]
  expect row_of(text, "2.") == "2. Drop Kick drop 192.026 1,464.084"
  expect row_of(text, "Tug") == "Tug 10 0 1,000.000 42.190 421.894 2.481 kg"
  expect row_of(text, "Kick").ends_with(" 1.695 kg") and text.contains("Launch mass 2,806.424 kg")
}

test "f is refused with a warning if the design is flagged, or the tanks are too heavy" {
  var heavy = named_tug(6000)
  heavy.set_part(0, part(0, 1_000_000_000))
  expect figures_of(heavy)?.sizing.tanks == [2_017_725_012_728]

  (design, warning) = each(
    (named_tug(6000, reserve: 5), "A flagged design has no tank sizes."),
    (heavy, "These tanks are too heavy for one part."),
  )

  var screen = Screen.new(design)
  expect screen.press("\t\tf").contains(warning) and screen.app.notice?.is_warning == true
  expect screen.app.worksheet.design == design and screen.app.saving == :untouched
}

test "f does nothing in the parts or the sequence, and is a letter in a name" {
  to_sheet = each("", "\t")
  var screen = Screen.new(named_tug())
  expect screen.press("{to_sheet}f") == screen_of(named_tug(), to_sheet)
  expect screen.app.worksheet.design == named_tug()
  expect row_of(screen_of(named_tug(), "\t\t\rf\r"), "Tug").starts_with("Tugf 10 0 1,000.000 ")
}

test "a stage can be given tanks again, and have those fixed too" {
  text = screen_of(named_tug(), "{to_stages}fl10\rf")
  expect table_in(text, "Parts")[2..]
    == ["Fixed tanks Tug 42.190 0 42.190", "Fixed tanks Tug 43.970 0 43.970"]
}

// An undo only moves the cursor of its own sheet, which here is the stages.
test "undoing f doesn't strand the parts' cursor on the part that's gone, on a screen of any size" {
  var screen = Screen.new(named_tug(), (each(1, 80), each(1, 4, 9, 24, 40)))
  _ = screen.press("\t\tf\tj")
  expect screen.app.sheet == :parts and screen.app.cursor().row == 1

  _ = screen.press("\tu\tx")
  expect screen.app.worksheet.design.parts.is_empty()
}

test "typing over a part's name renames it, and one u brings the name back" {
  name = each("Flex harness", "3U radiator", "power unit")
  var screen = Screen.new(uranus())
  text = screen.press("{name}\r")
  expect table_in(text, "Parts")[1] == "{name} Orbiter 310.000 15 356.500"
  expect screen.app.worksheet.design.parts.size == 10 and text.contains("Launch mass 3,881.360 kg")
  expect not screen.app.is_export_due
  expect screen.cursor_after("u") == "Structure" and screen.app.worksheet.design == uranus()
}

test "typing over a step's or a stage's name renames it" {
  expect row_of(screen_of(uranus(), "\tTrim burn\r"), "1.").starts_with("1. Trim burn Kick stage ")
  expect table_in(screen_of(uranus(), "{to_stages}Bus\r"), "Stages")[1].starts_with("Bus 8 15 ")
}

test "Esc gives up a name that was typed over, and a letter does nothing on another cell" {
  (to_cell, typed) = each(("", "Flex\x1b"), ("l", "F"), ("ll", "F"))
  var screen = Screen.new(uranus())
  expect screen.press(to_cell + typed) == screen_of(uranus(), to_cell)
  expect screen.app.worksheet.design == uranus() and not screen.app.is_export_due
}

test "x on a name still deletes its row" {
  expect screen_of(uranus(), "x").contains("Launch mass 2,646.161 kg")
}

const commands = "abcefhjklmqrsuxJK"

// Returns every ASCII letter and digit that isn't a command, and some from other scripts.
fn name_starts() -> List<Char> {
  ascii = List.filled_by(128, code => u8(code)).filter(byte => byte.is_letter() or byte.is_digit())
  ascii.filter(byte => not commands.has(byte)).map(byte => Char(byte)) + "éÖΔж探٣".char_list()
}

test "typing a name straight into a cell is the same as opening the cell first" {
  set_time_limit(120s)
  to_name = each("", "\t", to_stages) + "j"
  typed = "{each(name_starts())}{commands}\r"
  var direct = Screen.new(uranus(), (80, 8)), opened = Screen.new(uranus(), (80, 8))
  expect direct.press(to_name + typed) == opened.press("{to_name}\r\x15{typed}")
  expect direct.app.worksheet.design == opened.app.worksheet.design
  expect direct.app.earlier.size == 1 and not direct.app.is_export_due
  expect not direct.session.has_quit()
}

test "off a name, or in an empty table, a letter that isn't a command does nothing" {
  (design, to_cell): (Design, Text) = if each(false, true) {
    (Design.new(), each("", "\t"))
  } else {
    (uranus(), each("", "\t", to_stages) + "l".repeat(each(1..5)))
  }

  letters = name_starts().filter(key => not key.is_digit()).map(key => "{key}").join("")
  expect screen_of(design, to_cell + letters) == screen_of(design, to_cell)
}

// The example, with its heat shield on a second probe.
fn two_probes() -> Screen {
  var screen = Screen.new(uranus())
  _ = screen.press("{to_stages}jAtmospheric probe 1\raAtmospheric probe 2\r")
  _ = screen.press("\t\x1b[Fkl\r\x1b[F\r")
  screen
}

test "a stage's long name keeps its end in all three tables, and is whole in the design" {
  var screen = two_probes()
  text = screen.press("")
  expect text.contains("Launch mass 4,138.100 kg")

  stages = table_in(text, "Stages")
  expect stages[2].starts_with("Atmos") and stages[2].contains("…be 1 0 0 ")
  expect stages[3].starts_with("Kick stage 9 ") and stages[4].contains("…be 2 10 0 ")
  expect row_of(text, "Descent module").contains("…be 1 121.000 ")
  expect row_of(text, "Heat shield").contains("…be 2 147.000 ")
  expect row_of(text, "Motor").contains(" Kick stage 135.000 ")

  steps = screen.press("\t")
  expect row_of(steps, "4.").contains("…be 1 drop ")
  expect row_of(steps, "2.").contains(" Kick stage drop ")

  worksheet = screen.app.worksheet.value
  for written_out in [worksheet.design.to_json(), statement.to_csv(worksheet, "probes.json")] {
    expect ["1", "2"].all(number => written_out.contains("Atmospheric probe {number}"))
  }
}

// Returns what's shown of a stage's name in the cell that these keys go to.
fn stage_cell(name: Str, to_cell: Str, columns: Int) -> Text {
  var screen = Screen.new(design_of([Stage { name }], [part(0, 1)], [burn(0, 1)]), (columns, 24))
  screen.cursor_after(to_cell)
}

test "in any table at any width, a stage's name is whole, or else keeps as much of its end as fits" (
  extra_columns: u8,
  extra_letters: u8,
) {
  (to_cell, columns) = (each(to_stages, "l", "\tl"), 30 + Int(extra_columns) % 70)
  room = stage_cell("W".repeat(100), to_cell, columns).char_count()
  for size in [max(room, 1), room + 1, 1 + Int(extra_letters) % 60] {
    name = "abcdefghijklmnopqrstuvwxyz".repeat(4).first_bytes(size)
    expect stage_cell(name, to_cell, columns)
      == if size <= room {
        name
      } else if room > 4 {
        "{name.first_bytes(room - 5)}…{name.last_bytes(4)}"
      } else {
        name.last_bytes(room)
      }
  }
}

test "a stage's name keeps its last four characters, whatever room they take" {
  start = each("Probe ", "探査機", "e\u{301}", "a\tb", "🛰️").repeat(30)
  end = each("be 1", "探査機1", "e\u{301}e\u{301}e\u{301}1", "🚀🚀🚀1")
  expect stage_cell(start + end, each(to_stages, "l", "\tl"), each(80, 81)).ends_with("…{end}")
}

test "a long name keeps its end in the list that a stage is chosen from" {
  stages = ["1", "2"].map(number => Stage { name: "Atmospheric ".repeat(6) + "probe {number}" })
  list = screen_of(design_of(stages, [part(0, 1)], []), "l\r").cut_text("Which stage?").1 else ""
  expect list.lines()[1].contains("…be 1") and list.lines()[2].contains("…be 2")
}

const name_taken = "Another stage has that name."

fn Screen.stage_names(self) -> List<Text> { @app.worksheet.design.stages.map(row => row.name) }

// Adds two stages to the tug, deletes the first of them, and adds another.
fn three_stages() -> Screen {
  var screen = Screen.new(named_tug())
  _ = screen.press("{to_stages}a\ra\rkxa\r")
  screen
}

expect three_stages().stage_names() == ["Tug", "Stage 3", "Stage 4"]

test "a stage can't take another's name, and its dialog stays open for a different one" {
  var screen = three_stages()
  was = screen.stage_names()
  expect screen.press("\r\x15{each("Tug", "  Tug ")}\r").contains(name_taken)
  expect screen.app.mode == :cell and screen.stage_names() == was

  expect not screen.press("\x15tug\r").contains(name_taken)
  expect screen.app.mode == :browsing and screen.stage_names()[2] == "tug"
}

test "a new stage that's refused another's name keeps its stock one after Esc, until u" {
  var screen = Screen.new(named_tug())
  expect screen.press("{to_stages}aTug\r").contains(name_taken) and screen.app.mode == :cell

  text = screen.press("\x1b")
  expect screen.stage_names() == ["Tug", "Stage 2"] and not text.contains(name_taken)
  expect row_of(text, "Stage 2").starts_with("Stage 2 10 ")

  _ = screen.press("u")
  expect screen.stage_names() == ["Tug"]
}

test "a file that repeats a stage's name opens, and either can be accepted as it is, or edited" {
  design = design_of([Stage { name: "Tug" }, Stage { name: each("Tug", " Tug ") }], [], [])
  var screen = Screen.new(design)
  expect not screen.press("{to_stages}{each("", "j")}\r\r").contains(name_taken)
  expect screen.app.mode == :browsing and screen.app.worksheet.design == design

  expect table_in(screen.press("l5\rhBus\r"), "Stages").any(row => row.starts_with("Bus 5 "))
}
