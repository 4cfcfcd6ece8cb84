// These tests run the real main on a simulated machine, with a terminal and a disk. They cover
// starting and quitting. saving.tests and exporting.tests use the same machine.
import extra/tui
import server/scenarios {
  HostProcess, becomes_true, read_file, run_command, start_command, write_file,
}
import ./design { Design }
import ./samples

pub const small_design = `
  {
    "stages": [{"name": "Bus"}],
    "parts": [{"name": "Camera", "stage": 0, "basic_kg": 100, "growth_percent": 30}]
  }
  `

pub fn on_machine(scene: fn()) {
  files = [("small.json", small_design), ("notes.txt", "shopping list")]
  scenarios.run(main, autostart: false, files: files.map(x => (x.0, x.1.bytes)), scene)
}

// Returns the last frame that was drawn, even if the program has left the full screen since.
pub fn last_frame(program: HostProcess) -> Text {
  var pane = tui.Pane.new(80, 24, 0)
  _ = pane.push(program.terminal_output().cut_text("\x1b[?1049l").0.bytes)
  pane.frame(0).text()
}

// Types the keys, and waits for the screen to show the text.
pub fn press(program: HostProcess, keys: Str, expected: Str) {
  program.type_text(keys)
  expect becomes_true(5s, () => last_frame(program).contains(expected))
}

pub fn open(arguments: Str) -> HostProcess {
  program = start_command(arguments, has_terminal: true)
  press(program, "", "quit")
  program
}

pub fn saved_parts(path: Str) -> List<Text> {
  design = Design.from_json(read_file(path) else return []) catch e { panic("{e}") }
  design.parts.map(part => "{part.name} {part.basic_kg}")
}

test "it shows the file's design until q" with scenarios {
  on_machine(() => {
    program = open("small.json")
    expect last_frame(program).contains("130.000")
    program.type_text("q")
    expect program.wait_for_exit(5s) == 0
  })
}

test "the example in README.md runs as shown" with scenarios {
  on_machine(() => {
    write_file("mission.json", samples.uranus_json)
    program = open("mission.json")
    expect last_frame(program).contains("Launch mass 3,881.360 kg")

    press(program, "aDust counter\r\x1b[C\x1b[C10\r", "That added 34.647 kg to the launch mass.")
    program.type_text("eq")
    expect program.wait_for_exit(5s) == 0
    expect (read_file("mass-statement.csv") else "").trim_prefix("\u{feff}").lines()[..6] == [
      "Status,Settled",
      "Launch mass kg,3916.007",
      "Launch capacity kg,5200.000",
      "Launch margin kg,1283.993",
      "Dry mass kg,1553.484",
      "Design file,mission.json",
    ]
  })
}

test "Ctrl-C isn't a success" with scenarios {
  on_machine(() => {
    program = open("new.json")
    program.type_text("\x03")
    expect program.wait_for_exit(5s) == 130
  })
}

test "a file that isn't a design is left alone" with scenarios {
  on_machine(() => {
    result = run_command("notes.txt")
    expect result.exit_code == 1 and result.stderr.contains("can't open the design")
    expect read_file("notes.txt") == "shopping list"
  })
}

test "it says so if there's no terminal" with scenarios {
  on_machine(() => {
    result = run_command("small.json")
    expect result.exit_code == 1 and result.stderr.contains("can't use the terminal")
  })
}
