// The file that a design is kept in.
import io
import ./design { Design }

pub type Expected {
  // The design that this run last read or set out to write.
  pub readonly design: Frozen<Design>,
  // What this run has read from the file or written to it. A save that fails may still have gone
  // through, so there can be several.
  candidates: List<Frozen<List<u8>>>,
}

fn Expected.expected(self) -> Expected { self }
fn Expected.set_expected(edit self, take next: Expected) { self = next }

// A panic rolls back the screen's state, but not the file. So this is kept apart from that state.
pub shared port DesignFile = Expected { expected, set_expected }

pub data ChangedElsewhere {}

ChangedElsewhere is Shown {
  fn text(self) -> LogLine { "something else has changed the file" }
}

// How long to wait for another run that's saving the same file.
const max_wait = 2s

// A file that isn't there yet starts a new design, and isn't made until the first save.
pub fn open(path: Path) -> Expected {
  bytes = io.read(path) catch io.Error { reason: :missing, .. } {
    return Expected { design: Frozen.of(Design.new()), candidates: [] }
  }

  Expected { design: Frozen.of(Design.from_json(bytes)), candidates: [Frozen.of(bytes)] }
}

// Returns true if the file can be read, and is just what a save of this design writes. Unlike a
// save, this works on a full disk, and doesn't wait for another run.
pub fn holds(path: Path, design: Design) -> Bool {
  text = design.to_json()
  (io.stat(path)?.kind == :file and io.read(path, text.size) == text.bytes) catch _ { false }
}

// Fails, and leaves the file alone, if it holds something that this run hasn't seen.
pub fn save(path: Path, design: Design) {
  claim if succeeds { io.update returned _ }

  bytes = Frozen.of(design.to_json().into_bytes())
  before = DesignFile.expected()
  var during = Expected { ..before, design: Frozen.of(design) }
  during.candidates.push_unique(bytes)
  DesignFile.set_expected(during)

  var was_allowed = false
  io.update(path, wait: max_wait, found => {
    if found is some(contents) and not during.candidates.any(known => known.value == contents) {
      fail ChangedElsewhere {}
    }

    was_allowed = true
    bytes.value
  }) catch e {
    // Only somebody else could write what was refused.
    if not was_allowed { DesignFile.set_expected(before) }
    fail e
  }

  DesignFile.set_expected(Expected { ..during, candidates: [bytes] })
}
