import sim
import server/scenarios { HostProcess, becomes_true, read_file, remove_file, write_file }
import ./design { Design }
import ./main { last_frame, on_machine, open, press, saved_parts, small_design }
import ./samples
import ./screen { to_stages_with_parts, to_stages_with_sequence }

// Saving each edit

test "an edit is saved at once, and is there after a power cut" with scenarios {
  on_machine(() => {
    press(open("small.json"), "ll200\r", "Launch mass 260.000 kg")
    scenarios.power_loss()
    expect last_frame(open("small.json")).contains("Launch mass 260.000 kg")
  })
}

test "an edit or an undo just before the end is saved" with scenarios {
  on_machine(() => {
    program = open("new.json")
    program.type_text("aDish\rll5\r7\ru" + each("q", "\x03"))
    expect program.wait_for_exit(5s) is not none
    expect saved_parts("new.json") == ["Dish 5.000"]
  })
}

test "looking at a design doesn't write it" with scenarios {
  on_machine(() => {
    program = open(each("small.json", "new.json"))
    program.type_text("jl{to_stages_with_sequence}q")
    expect program.wait_for_exit(5s) == 0
    expect read_file("small.json") == small_design and read_file("new.json") is none
  })
}

test "margins that are typed into a file without any are there when it's opened again"
    with scenarios {
  on_machine(() => {
    write_file("uranus.json", samples.uranus_json)
    program = open("uranus.json")
    press(program, "\tllll2\rjj5\rjj5\rj25\r", "That added")
    press(program, "\tm3\rl20\rj20\rj5\rh1\r", "Launch mass 5,195.358 kg")
    program.type_text("q")
    expect program.wait_for_exit(5s) == 0
    expect Design.from_json(read_file("uranus.json") else "") == samples.uranus_with_margins()

    again = open("uranus.json")
    expect last_frame(again).contains("Launch mass 5,195.358 kg")
      and last_frame(again).contains("Margin 4.642 kg")
    press(again, "jjjjjjjaNephelometer\rll10\r", "That added 26.042 kg")
    expect last_frame(again).contains("Launch mass 5,221.400 kg")
      and last_frame(again).contains("OVER by 21.400 kg")
  })
}

test "fixed tanks are there when the design is opened again" with scenarios {
  on_machine(() => {
    write_file("tug.json", samples.tug().to_json())
    program = open("tug.json")
    press(program, "{to_stages_with_parts}f", "The tanks of Tug are now a part.")
    figures = last_frame(program).lines()[..22].join("\n")
    program.type_text("q")
    expect program.wait_for_exit(5s) == 0

    expect saved_parts("tug.json") == ["Part 1000.000", "Fixed tanks 42.190"]
    expect last_frame(open("tug.json")).starts_with(figures)
  })
}

// When a save fails

test "a save that fails is shown, and is tried again" with scenarios {
  on_machine(() => {
    program = open("small.json")
    scenarios.set_disk_fault(:full)
    press(program, "ll200\r", "NOT SAVED")
    expect saved_parts("small.json") == ["Camera 100.000"]

    scenarios.set_disk_fault(:ok)
    expect becomes_true(10s, () => not last_frame(program).contains("NOT SAVED"))
    expect saved_parts("small.json") == ["Camera 200.000"]
  })
}

test "work that couldn't be saved is printed, even after SIGTERM" with scenarios {
  on_machine(() => {
    program = open("small.json")
    scenarios.set_disk_fault(:full)
    press(program, "ll200\r", "NOT SAVED")
    program.signal(:term)
    expect program.wait_for_exit(10s) is some(code) and code != 0
    expect program.terminal_output().contains(`"basic_kg": 200.000`)
    expect read_file("small.json") == small_design
  })
}

test "the last message says plainly which file couldn't be saved" with scenarios {
  on_machine(() => {
    program = open("missing/new.json")
    program.type_text("a\rq")
    expect program.wait_for_exit(5s) == 1
    expect program.terminal_output().contains(`above: "missing/new.json": no such file or folder`)
  })
}

// When something else changes the file

test "what another program writes between two edits is kept, and the later edit is printed"
    with scenarios {
  on_machine(() => {
    program = open("small.json")
    press(program, "ll200\r", "Launch mass 260.000 kg")
    theirs = each(small_design, "half a fi", "")
    write_file("small.json", theirs)

    press(program, "300\r", "NOT SAVED: something else has changed the file")
    scenarios.wait(11s)  // It's tried again twice in this time.
    program.type_text("q")
    expect program.wait_for_exit(5s) == 1
    expect program.terminal_output().contains(`"basic_kg": 300.000`)
    expect read_file("small.json") == theirs
  })
}

test "of two runs that edit one file at once, one saves and the other prints its work"
    with scenarios {
  on_machine(() => {
    runs = [open("small.json"), open("small.json")]
    runs[0].type_text("ll111\rq")
    runs[1].type_text("ll222\rq")
    codes = runs.map(run => run.wait_for_exit(10s))
    expect codes == [0, 1] or codes == [1, 0]

    (kept, printed, loser) = if codes[0] == 0 { (111, 222, runs[1]) } else { (222, 111, runs[0]) }
    expect saved_parts("small.json") == ["Camera {kept}.000"]
    expect loser.terminal_output().contains("\"basic_kg\": {printed}.000")
  })
}

test "an edit that was refused isn't mistaken for the other run's, when that one makes it too"
    with scenarios {
  on_machine(() => {
    (mine, theirs) = (open("small.json"), open("small.json"))
    press(theirs, "ll200\r", "Launch mass 260.000 kg")
    press(mine, "ll300\ru", "NOT SAVED")
    theirs.type_text("300\rq")
    expect theirs.wait_for_exit(5s) == 0

    scenarios.wait(11s)
    expect saved_parts("small.json") == ["Camera 300.000"]
      and last_frame(mine).contains("NOT SAVED")
  })
}

// Checking the file as a run ends

// Opens the tug, and fixes its tanks.
fn edited_tug() -> HostProcess {
  write_file("tug.json", samples.tug().to_json())
  program = open("tug.json")
  press(program, "{to_stages_with_parts}f", "are now a part.")
  program
}

test "a saved edit is printed at the end if an older copy has been put over the file"
    with scenarios {
  on_machine(() => {
    program = edited_tug()
    write_file("tug.json", samples.tug().to_json())
    program.type_text(each("q", "\x03"))
    expect program.wait_for_exit(5s) == 1

    printed = program.terminal_output().cut_text("\x1b[?1049l").1 else ""
    expect printed.contains(`"Fixed tanks"`) and printed.contains(`"basic_kg": 42.190`)
    expect printed.contains("something else has changed the file")
    expect read_file("tug.json") == samples.tug().to_json()
  })
}

test "a saved edit is printed at the end if as much as a space has been added to the file"
    with scenarios {
  on_machine(() => {
    write_file("tug.json", samples.tug().to_json())
    program = open("tug.json")
    press(program, "ll2000\r", "Launch mass 2,928.167 kg")
    saved = read_file("tug.json") else ""
    write_file("tug.json", saved + " ")
    program.type_text("q")
    expect program.wait_for_exit(5s) == 1

    printed = program.terminal_output().replace("\r\n", "\n")
    expect saved.contains(`"basic_kg": 2000.000`) and printed.contains(saved)
    expect printed.contains("something else has changed the file")
    expect read_file("tug.json") == saved + " "
  })
}

test "a file that's deleted after the last edit is made again at the end" with scenarios {
  on_machine(() => {
    program = edited_tug()
    remove_file("tug.json")
    program.type_text("q")
    expect program.wait_for_exit(5s) == 0 and not program.terminal_output().contains("basic_kg")
    expect saved_parts("tug.json") == ["Part 1000.000", "Fixed tanks 42.190"]
  })
}

test "a run that made no edit ends quietly, whatever has happened to the file" with scenarios {
  on_machine(() => {
    program = open("small.json")
    theirs: Text? = each(none, samples.tug().to_json())
    if theirs is some(text) { write_file("small.json", text) } else { remove_file("small.json") }
    program.type_text("q")
    expect program.wait_for_exit(5s) == 0 and read_file("small.json") == theirs
    expect program.terminal_output().ends_with("\x1b[?1049l")
  })
}

test "on a disk that has filled up, the design is only printed if its file has gone"
    with scenarios {
  on_machine(() => {
    (program, is_deleted) = (edited_tug(), each(false, true))
    if is_deleted { remove_file("tug.json") }
    scenarios.set_disk_fault(:full, optional: true)
    program.type_text("q")
    expect program.wait_for_exit(5s) == if is_deleted { 1 } else { 0 }
    expect program.terminal_output().contains(`"basic_kg": 42.190`) == is_deleted
  })
}

// The last three are done to the file from outside.
type Happening = add_weight | undo | delete | put_back | overwrite

// Each has an exit code for when the design is safe, and one for when it's printed.
table Ending | usual_code: Int | failed_code: Int {
  quit       | 0               | 1
  ctrl_c     | 130             | 1
  term       | 143             | 143
  hup        | 129             | 129
}

fn small_with_camera(basic_kg: Int) -> Text {
  (Design.from_json(small_design.replace("100", "{basic_kg}")) catch e { panic("{e}") }).to_json()
}

test "whatever happens to the file, a run that changed the design ends with it there or printed"
    with scenarios {
  on_machine(() => {
    var basic_kg = 100, has_changed = false, last_saved = small_with_camera(100)
    write_file("small.json", last_saved)
    program = open("small.json")
    program.type_text("ll")
    for _ in 0..3 {
      was = basic_kg
      match each(Happening.all) {
        :add_weight => {
          basic_kg += 1
          program.type_text("{basic_kg}\r")
        }
        :undo => {
          if basic_kg > 100 { basic_kg -= 1 }
          program.type_text("u")
        }
        :delete => remove_file("small.json")
        :put_back => write_file("small.json", small_with_camera(100))
        :overwrite => write_file("small.json", "")
      }

      scenarios.wait(100ms)
      if basic_kg != was {
        has_changed = true
        now = small_with_camera(basic_kg)
        if read_file("small.json") == now { last_saved = now }
      }
    }

    (mine, before, ending) =
      (small_with_camera(basic_kg), read_file("small.json"), each(Ending.all))
    match ending {
      :quit => program.type_text("q")
      :ctrl_c => program.type_text("\x03")
      :term => program.signal(:term)
      :hup => program.signal(:hup)
    }

    code = program.wait_for_exit(10s)
    is_printed = program.terminal_output().replace("\r\n", "\n").contains(mine)
    is_theirs = before is some(text) and text != last_saved and text != mine
    expect is_printed == (has_changed and is_theirs)
    expect read_file("small.json") == if has_changed and not is_theirs { mine } else { before }
    expect code == if is_printed { ending.failed_code } else { ending.usual_code }
  })
}

// Panics, signals and power cuts during a save

test "a panic during a save doesn't stop later edits from being saved" with scenarios {
  on_machine(() => {
    program = open("small.json")
    press(program, "ll200", "Enter accept")
    simulate(only: [:task_panic], () => {
      program.type_text("\r")
      scenarios.wait(1s)
    })

    press(program, "\x15300\r", "Launch mass 390.000 kg")
    expect saved_parts("small.json") == ["Camera 300.000"]
  })
}

test "whatever fails during a save, the file is a whole design, and no edit is lost silently"
    with scenarios {
  edit_under_faults()
}

// The test above only tries a sample of its faults.
test "wherever a save panics, the file ends up with the design on the screen" with scenarios {
  edit_under_faults(only: [:task_panic])
}

test "an edit that's drawn just as SIGTERM comes is the one that's printed" with scenarios {
  edit_under_faults(
    "error(Disk.stat_file, 1, failed(other)), sigterm(write, 2), error(Disk.close, 3, failed(other))"
  )
}

fn edit_under_faults(replay: Str = "", only: [sim.FaultKind] = sim.FaultKind.all) {
  on_machine(() => {
    program = open("small.json")
    var shown = List<Int>(), was_warned = false
    simulate(only: only, replay: replay, () => {
      // A panic undoes its key, so that edit is never shown and its dialog stays open. Ctrl-U and
      // Ctrl-C work there too.
      program.type_text("ll")
      for (basic, launch) in [(200, 260), (300, 390)] {
        program.type_text("\x15{basic}\r")
        if becomes_true(10s, () => last_frame(program).contains("Launch mass {launch}")) {
          shown.push(basic)
          was_warned = last_frame(program).contains("NOT SAVED")
        }
      }

      program.type_text("\x03")
      _ = program.wait_for_exit(60s)
    })

    code = program.wait_for_exit(60s) else panic("it's still running")
    output = program.terminal_output()
    scenarios.power_loss()
    [saved] = saved_parts("small.json") else panic("the design has one part")
    kept = [100, 200, 300].first_where(basic => saved == "Camera {basic}.000") else panic("{saved}")

    // The last edit that was shown is in the file, unless the screen said that it wasn't.
    latest = shown.last() else 100
    is_printed = output.contains("\"basic_kg\": {latest}.000")
    match code {
      130 => expect kept == latest
      1 => expect is_printed
      143 => expect kept == latest or is_printed  // SIGTERM
      137 => expect kept >= latest or was_warned  // SIGKILL
      else => panic("it exited with {code}")
    }

    // A save of its own that half failed isn't taken for somebody else's.
    expect not output.contains("something")
  })
}
