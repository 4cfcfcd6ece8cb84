// The launch mass and the launch margin, at the top of the screen.
import ./design { Design }
import ./samples { Sketch, burn, design_of, part, stage, uranus }
import ./screen { Screen, screen_of }

test "the launch margin is shown, or how far over the launcher's capacity the design is" {
  parts = [part(0, 100)]
  expect screen_of(design_of([stage()], parts, [], 300))
    .contains("Margin 200.000 kg, 66.66% of 300")
  expect screen_of(design_of([stage()], parts, [], 99.999)).contains("OVER by 0.001 kg, 0.01% of")
  expect screen_of(design_of([stage()], parts, [], 0)).contains("OVER by 100.000 kg of 0.000")
  expect screen_of(design_of([stage()], [], [], 0)).contains("Margin 0.000 kg of 0.000")
  expect screen_of(design_of([stage()], parts, [])).contains("No margin yet")
}

test "a launch margin whose percentage is out of range is shown without one" {
  parts = List.filled(11, part(0, 1_000_000_000, 1000))
  expect screen_of(design_of([stage()], parts, [burn(0, 6000)], 0.001)).contains(" kg of 0.001 kg")
}

test "at 40 columns the launch mass is whole, and at 60 so is a large capacity" {
  var narrow = Screen.new(uranus(), (40, 24))
  expect narrow.press("").contains("Launch mass 3,881.360 kg")

  heavy = design_of([stage()], [part(0, 1_000_000_000, 1000)], [], 1_000_000_000)
  var wider = Screen.new(heavy, (60, 24))
  expect wider.press("").cut_text("╭").0.contains("1,000,000,000.000")
}

// Returns the words above the tables, without the launch margin's bar or the count of passes.
fn headline(design: Design, width: Int) -> Text {
  var screen = Screen.new(design, (width, 40))
  text = screen.press("")
  lines = text.cut_text("╭").0.lines().map(line => copy line.cut_text("settled in").0)
  lines.join(" ").words().filter(word => word.is_ascii()).join(" ")
}

// The longest figure, a trillion kg, takes 23 columns with the padding.
test "the summary says the same on any screen that's as wide as one figure" (
  sketch: Sketch,
  extra_width: u8,
) {
  design = sketch.design()
  expect headline(design, 23 + Int(extra_width) % 80) == headline(design, 200)
}
