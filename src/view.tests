// What's in sight on a screen of each size. margins.tests has the room that's made for a margin.
import ./samples { Sketch, uranus }
import ./screen { Screen, Stroke, row_of, table_in }
import ./screen_model {
  Columns, figures_of, lines_for, margin_columns, part_columns, stage_columns, step_columns,
}

// Height

test "a tall screen shows every sheet" {
  var screen = Screen.new(uranus(), (100, 40))
  text = screen.press("")
  expect text.contains("+1 kg costs")
    and text.contains("Heat shield")
    and text.contains("Moon tour")
}

fn titles_in(text: Str) -> List<Text> {
  titles: List<Text> = ["Stages", "Parts", "Sequence"]
  titles.filter(title => text.contains("╭ {title} "))
}

test "under 34 rows the parts and the sequence take turns, and from 34 both are in sight" {
  var short_screen = Screen.new(uranus(), (80, 33)), tall = Screen.new(uranus(), (80, 34))
  for (typed, lower) in [("", "Parts"), ("\t", "Sequence"), ("\t", "Sequence")] {
    expect titles_in(short_screen.press(typed)) == ["Stages", lower]
    expect titles_in(tall.press(typed)) == ["Stages", "Parts", "Sequence"]
  }
}

test "on a short screen, the row that x would delete and NOT SAVED are in sight" {
  var screen = Screen.new(uranus(), (80, each(12, 9)))
  screen.app.record_save("the disk is full")
  expect screen.cursor_after("j") == "Power"
  expect screen.press("").contains("NOT SAVED")
}

test "from 10 rows up, whatever is typed, the cursor's cell and NOT SAVED are in sight" (
  sketch: Sketch,
  strokes: List<Stroke>,
  extra_rows: u8,
) {
  var screen = Screen.new(sketch.design(), (80, 10 + Int(extra_rows) % 30))
  var tall = Screen.new(sketch.design(), (80, 70))
  typed = strokes.first_items(10).map(stroke => stroke.typed).join("")
  _ = (screen.press(typed), tall.press(typed))

  screen.app.record_save("the disk is full")
  expect screen.cursor_after("\x1b") == tall.cursor_after("\x1b")
  expect screen.press("").contains("NOT SAVED")
}

// Width

test "a narrow screen keeps each stage's name and cost" {
  var screen = Screen.new(uranus(), (60, 18))
  expect row_of(screen.press(""), "Orbiter") == "Orbiter 8 15 797.849 3.465 kg"
}

// Names may be cut short, so this starts at the first column of numbers.
fn expect_whole_numbers(shown: [Text], columns: Columns, first_number: Size) {
  kept = columns[first_number..].filter(column => shown[0].contains(column.0))
  expect kept.last() == columns.last()

  expected = lines_for(kept)
  expect shown.size == expected.size
  for row, line in shown { expect line.ends_with(" {expected[row]}") }
}

test "from 60 columns up, a figure is whole or left out, and the cost is never left out" (
  sketch: Sketch,
  extra_width: u8,
) {
  design = sketch.design()
  var screen = Screen.new(design, (60 + Int(extra_width) % 40, 40))
  text = screen.press("")
  expect_whole_numbers(table_in(text, "Stages"), stage_columns(design, figures_of(design)), 1)
  expect_whole_numbers(table_in(text, "Parts"), part_columns(design), 2)
  expect_whole_numbers(table_in(text, "Sequence"), step_columns(design, figures_of(design)), 2)

  margins = screen.press("m\tllll")
  expect_whole_numbers(table_in(margins, "Stages"), margin_columns(design, figures_of(design)), 1)
  expect_whole_numbers(table_in(margins, "Sequence"), step_columns(design, figures_of(design)), 2)
}
