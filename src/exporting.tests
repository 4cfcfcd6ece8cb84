import sim
import system { FakeDisk }
import server/scenarios { read_file, write_file }
import ./design { Design }
import ./design_file
import ./main { last_frame, on_machine, open, press, saved_parts, small_design }
import ./samples
import ./screen { to_stages_with_sequence }

// What an export writes

test "e exports the statement, and a flagged one replaces it" with scenarios {
  on_machine(() => {
    (arguments, target) = each(("", "mass-statement.csv"), (" --statement out.csv", "out.csv"))
    program = open("small.json{arguments}")
    press(program, "e", "Exported the mass statement to {target}")
    expect (read_file(target) else "").contains("Launch mass kg,130.000")

    press(program, "s\rs\r", "FLAGGED")
    press(program, "e", "Exported")
    expect read_file(target) is some(text)
      and text.contains("FLAGGED")
      and not text.contains("Launch")
  })
}

test "a new design's statement has no items or steps, and exporting it doesn't make its file"
    with scenarios {
  on_machine(() => {
    program = open("new.json")
    program.type_text("eq")
    expect program.wait_for_exit(5s) == 0 and read_file("new.json") is none

    text = read_file("mass-statement.csv") else ""
    tables = text.trim_prefix("\u{feff}").lines().split_where(line => line.is_empty())
    expect tables[0]
      == ["Status,Settled", "Launch mass kg,0.000", "Dry mass kg,0.000", "Design file,new.json"]
    expect tables[1] == ["Stage,Item,Basic kg,Growth %,Growth kg,With growth kg"]
    expect tables[3].size == 1 and tables[3][0].starts_with("Step,Stage,")
  })
}

test "the statement lists fixed tanks among their stage's parts" with scenarios {
  on_machine(() => {
    write_file("tug.json", samples.tug(reserve: 3).to_json())
    press(open("tug.json"), "{to_stages_with_sequence}llll20\rfe", "Exported")
    text = read_file("mass-statement.csv") else ""
    expect text.contains("1000.000\r\nTug,Fixed tanks,53.353,0.00,0.000,53.353\r\n")
    expect text.lines().has("Dry mass kg,1264.024")
  })
}

// Exports the design that's in this file, and returns the statement's first table.
fn first_table(file: Str, design: Design) -> List<Text> {
  write_file(file, design.to_json())
  press(open("'{file}'"), "e", "Exported")
  text = read_file("mass-statement.csv") else ""
  text.trim_prefix("\u{feff}").cut_text("\r\n\r\n").0.lines().map(line => copy line)
}

test "a statement says which design it's from, flagged or not" with scenarios {
  on_machine(() => {
    expect first_table("tug.json", samples.tug()) == [
      "Status,Settled",
      "Launch mass kg,1464.084",
      "Dry mass kg,1042.190",
      "Design file,tug.json",
    ]

    heavy = first_table("heavy.json", samples.tug(8000))
    expect heavy[0] == "Status,FLAGGED: no launch mass is claimed"
      and heavy[1].starts_with("Reason,")
    expect heavy[2..] == ["Design file,heavy.json"]
  })
}

test "however the design's file is named, its statement's first table ends with that very name"
    with scenarios {
  on_machine(() => {
    (file, row) = each(
      ("./a.json", `"Design file","./a.json"`),  // The CSV writer quotes this row.
      ("ideas/a.json", "Design file,ideas/a.json"),
      ("探査機 2", "Design file,探査機 2"),
      (`a, "b".json`, `Design file,"a, ""b"".json"`),
      ("=1+1", `"Design file","'=1+1"`),  // Like any name, it mustn't run as a formula.
    )

    design = each(samples.tug(), samples.tug(8000), samples.uranus_with_margins())
    expect first_table(file, design).last() == row
  })
}

// It never lands on the design's own file

test "an export that can't be made says so, and never replaces the design" with scenarios {
  on_machine(() => {
    press(
      open("small.json --statement {each("./small.json", "missing/out.csv")}"),
      "e",
      "Not exported",
    )
    expect read_file("small.json") == small_design
  })
}

test "an export doesn't take the name of a design that hasn't been saved yet" with scenarios {
  on_machine(() => {
    program = open("new.json --statement new.json")
    press(program, "e", "Not exported: that's the design's own file.")
    program.type_text("aDish\rq")
    expect program.wait_for_exit(5s) == 0 and saved_parts("new.json") == ["Dish 0.000"]
  })
}

test "however the two are named, an export is refused just when it would land on the design"
    with Fs, Disk, FileInfo, FileControl = FakeDisk.new() {
  io.make_folders("work")
  file_details.make_symlink("work", "shortcut")
  file_details.make_symlink("work/design", "design.link")
  file_details.make_symlink("work/statement", "statement.link")
  if each(false, true) { io.save("work/design", small_design) }

  design_path: Path = each("work/design", "work/../work/design", "shortcut/design", "design.link")
  design = design_file.open(design_path).design.value
  var app = App.new(design)
  is_clash = each(true, false)
  target: Path = if is_clash {
    each("work/design", "work/../work/design", "shortcut/design", "design.link")
  } else {
    each("work/statement", "work/../work/statement", "shortcut/statement", "statement.link")
  }

  export(edit app, RunPaths { design: design_path, design_as_typed: "design", statement: target })

  expect design_file.open(design_path).design.value == design
  expect app.notice?.is_warning == is_clash
  expect io.exists("work/statement") != is_clash
}

// It only replaces a statement or an empty file

const not_a_statement = "Not exported: that file isn't a mass statement."

test "an export leaves another design alone, or even half of one" with scenarios {
  on_machine(() => {
    whole = samples.uranus_json
    other = each(whole, whole[..whole.size / 2])
    write_file("tug.json", samples.tug().to_json())
    write_file("other.json", other)
    press(open("tug.json --statement other.json"), "e", not_a_statement)
    expect scenarios.read_file_bytes("other.json") == copy other
  })
}

test "an export replaces an empty file, or a statement from before they named their design"
    with scenarios {
  on_machine(() => {
    settled = "\u{feff}Status,Settled\r\nLaunch mass kg,1.000\r\nDry mass kg,1.000\r\n"
    flagged = "\u{feff}Status,FLAGGED: no launch mass is claimed\r\nReason,None\r\n"
    write_file("other.json", each("", settled, flagged))
    press(open("small.json --statement other.json"), "e", "Exported")
    expect (read_file("other.json") else "").contains("Launch mass kg,130.000")
  })
}

// Exports over a file with these contents, and returns true if it was replaced.
fn is_replaced_by_export(contents: [u8]) -> Bool {
  io.save("other", contents)
  var app = App.new(samples.tug())
  export(edit app, RunPaths { design: "tug.json", design_as_typed: "tug.json", statement: "other" })

  is_replaced = io.read("other") != contents
  expect app.notice
    == if is_replaced {
      Notice { text: "Exported the mass statement to other" }
    } else {
      Notice { text: not_a_statement, is_warning: true }
    }

  is_replaced
}

test "an export never replaces a design, or any piece of one" (design: Design, cut: u16)
    with Fs, Disk, FileInfo, FileControl = FakeDisk.new() {
  text = design.to_json()
  piece = each(text.bytes, text.bytes.first_items(1 + Int(cut) % text.size))
  expect not is_replaced_by_export(concat([each("", "\u{feff}", "\n"), piece]))
}

test "an export replaces a file just when it's empty or begins with Status" (rest: List<u8>)
    with Fs, Disk, FileInfo, FileControl = FakeDisk.new() {
  mark = each("", "\u{feff}")
  expect is_replaced_by_export(mark) and is_replaced_by_export(concat([mark, "Status", rest]))

  other = each("Statu,", "status", " Status", `"Status"`, "\u{feff}\u{feff}Status", "\nStatus")
  expect not is_replaced_by_export(concat([mark, other, rest]))
  expect not is_replaced_by_export(concat([mark, "Status".first_bytes(each(1..6))]))
}

test "an export doesn't replace a design that another run is saving for the first time"
    with scenarios {
  on_machine(() => {
    (exporter, saver) = (open("small.json --statement new.json"), open("new.json"))
    scenarios.set_disk_fault(:slow(10ms))
    var turns = [(saver, "c5\r"), (exporter, "e")]
    if each(false, true) { turns.reverse() }
    gap = 5ms * each(0..12)
    for (program, keys) in turns {
      program.type_text(keys)
      scenarios.wait(gap)
    }

    scenarios.wait(3s)

    // Whichever wrote second was refused.
    is_design = (read_file("new.json") else "").contains("capacity_kg")
    expect last_frame(saver).contains("NOT SAVED") != is_design
    expect last_frame(exporter).contains("Not exported") == is_design
  })
}

// What isn't an ordinary file

test "a statement can be exported to a device" with scenarios {
  on_machine(() => {
    write_file("tug.json", samples.tug().to_json())
    press(open("tug.json --statement /dev/null"), "e", "Exported the mass statement to /dev/null")
  })
}

test "an export says so if its file is a folder" with scenarios {
  on_machine(() => {
    write_file("tug.json", samples.tug().to_json())
    write_file("mass-statement.csv/inside.txt", "")
    program = open("tug.json")
    press(program, "e", "Not exported")
    warning = last_frame(program).lines()[22].trim()
    expect warning.starts_with("Not exported:") and warning.ends_with("it's a folder")
  })
}
