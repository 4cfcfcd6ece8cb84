// How a stage's long name is cut, in the tables and in the list of stages.
import ./design { Stage }
import ./samples { burn, design_of, part, uranus }
import ./screen { Screen, row_of, screen_of, table_in, to_stages_with_parts }
import ./statement

// The example, with its heat shield on a second probe.
fn two_probes() -> Screen {
  var screen = Screen.new(uranus())
  _ = screen.press("{to_stages_with_parts}jAtmospheric probe 1\raAtmospheric probe 2\r")
  _ = screen.press("\t\x1b[Fkl\r\x1b[F\r")
  screen
}

test "a stage's long name keeps its end in all three tables, and is whole in the design" {
  var screen = two_probes()
  text = screen.press("")
  expect text.contains("Launch mass 4,138.100 kg")

  stages = table_in(text, "Stages")
  expect stages[2].starts_with("Atmos") and stages[2].contains("…be 1 0 0 ")
  expect stages[3].starts_with("Kick stage 9 ") and stages[4].contains("…be 2 10 0 ")
  expect row_of(text, "Descent module").contains("…be 1 121.000 ")
  expect row_of(text, "Heat shield").contains("…be 2 147.000 ")
  expect row_of(text, "Motor").contains(" Kick stage 135.000 ")

  steps = screen.press("\t")
  expect row_of(steps, "4.").contains("…be 1 drop ")
  expect row_of(steps, "2.").contains(" Kick stage drop ")

  worksheet = screen.app.worksheet.value
  for written_out in [worksheet.design.to_json(), statement.to_csv(worksheet, "probes.json")] {
    expect ["1", "2"].all(number => written_out.contains("Atmospheric probe {number}"))
  }
}

// Returns what's shown of a stage's name in the cell that these keys go to.
fn stage_cell(name: Str, to_cell: Str, columns: Int) -> Text {
  var screen = Screen.new(design_of([Stage { name }], [part(0, 1)], [burn(0, 1)]), (columns, 24))
  screen.cursor_after(to_cell)
}

test "in any table at any width, a stage's name is whole, or else keeps as much of its end as fits" (
  extra_columns: u8,
  extra_letters: u8,
) {
  (to_cell, columns) = (each(to_stages_with_parts, "l", "\tl"), 30 + Int(extra_columns) % 70)
  room = stage_cell("W".repeat(100), to_cell, columns).char_count()
  for size in [max(room, 1), room + 1, 1 + Int(extra_letters) % 60] {
    name = "abcdefghijklmnopqrstuvwxyz".repeat(4).first_bytes(size)
    expect stage_cell(name, to_cell, columns)
      == if size <= room {
        name
      } else if room > 4 {
        "{name.first_bytes(room - 5)}…{name.last_bytes(4)}"
      } else {
        name.last_bytes(room)
      }
  }
}

test "a stage's name keeps its last four characters, whatever room they take" {
  start = each("Probe ", "探査機", "e\u{301}", "a\tb", "🛰️").repeat(30)
  end = each("be 1", "探査機1", "e\u{301}e\u{301}e\u{301}1", "🚀🚀🚀1")
  expect stage_cell(start + end, each(to_stages_with_parts, "l", "\tl"), each(80, 81))
    .ends_with("…{end}")
}

test "a long name keeps its end in the list that a stage is chosen from" {
  stages = ["1", "2"].map(number => Stage { name: "Atmospheric ".repeat(6) + "probe {number}" })
  list = screen_of(design_of(stages, [part(0, 1)], []), "l\r").cut_text("Which stage?").1 else ""
  expect list.lines()[1].contains("…be 1") and list.lines()[2].contains("…be 2")
}
