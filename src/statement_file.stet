// The file that the mass statement is exported to.
import io

pub data NotAStatement {}

NotAStatement is Shown {
  fn text(self) -> LogLine { "that file isn't a mass statement." }
}

const byte_order_mark = "\u{feff}"
const first_word = "Status"
const opening_size = byte_order_mark.size + first_word.size

// How long to wait for another run that's writing the same file.
const max_wait = 2s

// Fails, and leaves an ordinary file alone, unless that's empty or a statement.
pub fn save(path: Path, statement: Str) {
  if io.stat(path) is some(found) {
    // A device such as /dev/null has nothing to lose, and reading it could wait forever.
    if found.kind != :file { return io.save(path, statement) }

    // This saves reading all of some large file, only to refuse it.
    if io.open(path).read_exact(0, min(found.size, opening_size)) is some(opening) {
      check_replaceable(opening)
    }
  }

  // An update takes turns with a design's saves, so none can land between the check and the write.
  io.update(path, wait: max_wait, found => {
    if found is some(contents) { check_replaceable(contents) }
    copy statement.bytes
  }) catch io.Error { reason: :invalid, .. } {
    // A file that's named by its descriptor, as /dev/fd/3 is, can only be written directly.
    io.save(path, statement)
  }
}

fn check_replaceable(contents: [u8]) {
  text = contents.strip_prefix(byte_order_mark) else contents
  if not (text.is_empty() or text.starts_with(first_word)) { fail NotAStatement {} }
}
