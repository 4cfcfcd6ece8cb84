// The file that a design is kept in.
import io
import ./design { Design }

// What this run has read from the file or written to it. A save that fails may still have gone
// through, so there can be several candidates.
pub type DesignFile { expected: List<Frozen<List<u8>>> }

pub data ChangedElsewhere {}

ChangedElsewhere is Shown {
  fn text(self) -> LogLine { "something else has changed the file" }
}

// How long to wait for another run that's saving the same file.
const max_wait = 2s

// A file that isn't there yet starts a new design, and isn't made until the first save.
pub fn open(path: Path) -> (DesignFile, Design) {
  bytes = io.read(path) catch io.Error { reason: :missing, .. } {
    return (DesignFile { expected: [] }, Design.new())
  }

  design = Design.from_json(bytes)
  (DesignFile { expected: [Frozen.of(bytes)] }, design)
}

// Fails, and leaves the file alone, if it holds something that this run hasn't seen.
pub fn DesignFile.save(edit self, path: Path, design: Design) {
  claim if succeeds { io.update returned _ }

  bytes = Frozen.of(design.to_json().into_bytes())
  io.update(path, wait: max_wait, found => {
    if found is some(contents)
        and contents != bytes.value
        and not @expected.any(known => known.value == contents) {
      fail ChangedElsewhere {}
    }

    // This comes after the check, since bytes that were refused can only get there by another hand.
    @expected.push_unique(bytes)
    bytes.value
  })

  @expected = [bytes]
}
