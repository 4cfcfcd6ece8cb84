// The figures in the three tables.
import ./samples { Sketch, burn, design_of, part, stage, uranus }
import ./screen { Screen, Stroke, row_of, screen_of, table_in }
import ./screen_model {
  expect_the_summary, figures_of, lines_for, margin_columns, part_columns, stage_columns,
  step_columns,
}

test "the screen has the launch mass, and each stage's, part's and step's figures" {
  text = screen_of(uranus())
  expect text.contains("Launch mass 3,881.360 kg")
  expect row_of(text, "Orbiter") == "Orbiter 8 15 851.540 73.403 797.849 3.465 kg"
  expect row_of(text, "Camera") == "Camera Orbiter 31.200 25 39.000"

  steps = screen_of(uranus(), "\t")
  expect row_of(steps, "4.") == "4. Release probe Probe drop 328.950 1,466.522"
  expect row_of(steps, "5.") == "5. Orbit insertion Orbiter 1,080 321 0 425.908 1,040.614"
}

test "a flagged design shows no launch mass, margin, fuel or cost" {
  text = screen_of(design_of([stage(10)], [part(0, 100)], [burn(0, 8000)], 5000), "\t")
  expect text.contains("FLAGGED") and text.contains("don't settle")
  expect not text.contains("Launch mass") and not text.contains("Margin")
  expect text.count(no_figure) == 6
}

test "a stage that couldn't carry a kilogram says so" {
  text = screen_of(design_of([stage(10)], [], [burn(0, 8000)]))
  expect text.contains("too high")
}

test "a cost near the design's limit is shown" {
  text = screen_of(design_of([stage(10)], [part(0, 100)], [burn(0, 7049)]))
  expect text.contains(" 5,252.410 kg")
}

test "whatever is typed, every figure on the screen is that of the design on the screen" (
  sketch: Sketch,
  strokes: List<Stroke>,
) {
  var screen = Screen.new(sketch.design(), (130, 70))
  _ = screen.press(strokes.first_items(10).map(stroke => stroke.typed).join(""))
  text = screen.press("\x1b")
  design = screen.app.worksheet.design

  expect_the_summary(text, design)
  expect table_in(text, "Parts") == lines_for(part_columns(design))
  expect table_in(text, "Sequence") == lines_for(step_columns(design, figures_of(design)))

  var pages = [table_in(text, "Stages"), table_in(screen.press("m"), "Stages")]
  if not screen.app.field_in(:stages).is_margin() { pages.reverse() }
  expect pages[0] == lines_for(stage_columns(design, figures_of(design)))
  expect pages[1] == lines_for(margin_columns(design, figures_of(design)))
}
