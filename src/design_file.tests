import system { FakeDisk }
import ./samples { Position, design_of, part, stage }
import ./units { Kilograms }

fn version(number: Position) -> Design { design_of([stage()], [part(0, Kilograms(number))], []) }

// There are few versions, so that two runs often try to save the same one.
test "a run only replaces the design that it last read or saved" (saves: List<(Position, Position)>)
    with Fs, Disk, FileInfo, FileControl = FakeDisk.new() {
  io.save("design.json", version(0).to_json())
  var runs = List.filled_by(3, _ => open("design.json"))
  var on_disk: Position = 0, last_seen = List<Position>.filled(3, 0)
  for (run, wanted) in saves.first_items(20) {
    with DesignFile = copy runs[run] {
      if on_disk == last_seen[run] or on_disk == wanted {
        save("design.json", version(wanted))
        (on_disk, last_seen[run]) = (wanted, wanted)
      } else {
        expect save("design.json", version(wanted)) fails ChangedElsewhere {}
      }

      runs[run] = DesignFile.expected()
    }

    expect open("design.json").design.value == version(on_disk)
  }
}
