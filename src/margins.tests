// Speed margins, reserves and system margins on the screen. budget.tests has their arithmetic.
import ./samples { burn, design_of, stage, tug, uranus, uranus_with_margins }
import ./screen { Screen, row_of, screen_of, table_in, to_stages_with_sequence }

// Showing and editing them

test "a speed margin leaves the speed change as it was typed, and is undone like any cell" {
  var screen = Screen.new(tug())
  text = screen.press("\tllll5\r")
  expect row_of(text, "1.") == "1. Burn Tug 1,000 300 5 448.114 1,044.812"
  expect text.contains("Launch mass 1,492.926 kg") and text.contains("That added 28.842 kg")
  expect screen.press("u").contains("Launch mass 1,464.084 kg")
  expect screen.press("1,000.01\r").contains("Enter 0 to 1,000 percent")
  expect screen.app.worksheet.design == tug()
}

test "a separation has no speed margin to edit" {
  var screen = Screen.new(uranus())
  expect screen.press("\tjllll{each("\r", "5")}").contains("A separation has no")
  expect screen.app.mode == :browsing
}

test "from any table, m shows the stages' margins, and then their other figures again" {
  var screen = Screen.new(uranus_with_margins())
  usual = screen.press(each("", "\t", to_stages_with_sequence))
  expect row_of(usual, "Orbiter") == "Orbiter 8 15 851.540 107.973 1,139.429 4.779 kg"

  text = screen.press("m")
  expect row_of(text, "Orbiter") == "Orbiter 3 20 34.183 191.903 4.779 kg"
  expect row_of(text, "Probe") == "Probe 0 20 0.000 65.790 2.603 kg"
  expect row_of(text, "Kick stage") == "Kick stage 1 5 20.958 17.090 1.902 kg"
  expect screen.press("m") == usual
}

test "a stage's margin says what it added, and undo goes back to its cell" {
  var screen = Screen.new(tug())
  text = screen.press("{to_stages_with_sequence}{each("m", "lll")}3\r")
  expect table_in(text, "Stages")[1] == "Tug 3 0 12.836 0.000 1.485 kg"
  expect text.contains("Launch mass 1,484.756 kg") and text.contains("That added 20.672 kg")
  expect screen.press("m\tu").contains("That took 20.672 kg") and screen.app.field() == :reserve
}

test "a flagged design shows no reserve or system margin in kg" {
  text = screen_of(tug(6000, reserve: 3), "m{to_stages_with_sequence}5\r")
  expect text.contains("don't settle") and not text.contains("Launch mass")
  expect table_in(text, "Stages")[1] == "Tug 5 0 — — —"
}

// Making room for them

test "a narrow screen only makes room for a speed margin while the cursor is on it" {
  var screen = Screen.new(uranus(), (60, 24))
  expect row_of(screen.press("\t"), "5.").ends_with(" 1,080 321 425.908 1,040.614")
  expect row_of(screen.press("llll"), "5.").ends_with(" 1,080 0 425.908 1,040.614")
  expect row_of(screen.press(each("h", "\t")), "5.").ends_with(" 1,080 321 425.908 1,040.614")
}

test "however narrow the screen, a margin doesn't cut a last figure that was whole" {
  (to_sheet, title, figure) =
    each(("\t", "Sequence", "3,099.597"), (to_stages_with_sequence, "Stages", "4.779 kg"))
  var screen = Screen.new(uranus_with_margins(), (each(20..70), 24))
  if not table_in(screen.press(to_sheet), title)[1].ends_with(figure) { return }

  for keys in ["lll", "l"] {
    expect table_in(screen.press(keys), title)[1].ends_with(figure)
  }

  expect screen.cursor_after("") == if title == "Stages" { "20" } else { "2" }
}

test "at 80 by 24, the costs of up to 13 stages are in sight while any margin is edited" {
  count = each(1, 6, 7, 13)
  var screen = Screen.new(design_of(List.filled(count, stage()), [], [burn(0, 40_000)]))

  // The stages may have been scrolled to their end. From there, two Tabs go to the sequence.
  _ = screen.press(to_stages_with_sequence + each("", "\x1b[F"))
  for keys in [each("lll", "llll", "\t\tllll"), "2000", "\r"] {
    expect screen.press(keys).count("803,085.267 kg") == count
  }

  expect screen.press("").contains("Enter 0 to 1,000 percent")
}

test "however much room the stages take, the speed margin at the cursor is in sight" {
  stages = List.filled(each(13, 14, 19, 20), stage())
  design = design_of(stages, [], List.filled(20, burn(0, 1)) + [burn(0, 1, margin: 7.5)])
  var screen = Screen.new(design, (80, each(23, 24, 33, 34)))
  _ = screen.press("\t\x1b[F")
  expect screen.cursor_after("llll") == "7.5"
}
