// Exports the mass statement to its file.
import file_details
import io
import ./app { App, Notice }
import ./run_paths { RunPaths }
import ./statement

data NotAStatement {}

NotAStatement is Shown {
  fn text(self) -> LogLine { "that file isn't a mass statement." }
}

const byte_order_mark = "\u{feff}"
const first_word = "Status"
const opening_size = byte_order_mark.size + first_word.size

// How long to wait for another run that's writing the same file.
const max_wait = 2s

pub fn export(edit app: App, paths: RunPaths) {
  claim never uses files except [files.read, save]
  claim before save(written, _) { io.is_same_file(written, paths.design) returned false }

  claim before save(written, _) { is_same_place(written, paths.design) returned false }

  app.is_export_due = false
  {
    if is_same_place(paths.statement, paths.design) {
      return app.warn("Not exported: that's the design's own file.")
    }

    save(paths.statement, statement.to_csv(app.worksheet.value, paths.design_as_typed))
  } catch e {
    return app.warn("Not exported: {e}")
  }

  app.notice = Notice { text: "Exported the mass statement to {paths.statement.display()}" }
}

// A new design has no file yet, so this also compares the names that a save would write to. Both
// paths are the user's own, so their links are safe to follow.
fn is_same_place(a: Path, b: Path) -> Bool {
  io.is_same_file(a, b) or io.is_within(file_details.resolve_link(a), file_details.resolve_link(b))
}

// Fails, and leaves an ordinary file alone, unless that's empty or a statement.
fn save(path: Path, text: Str) {
  if io.stat(path) is some(found) {
    // A device such as /dev/null has nothing to lose, and reading it could wait forever.
    if found.kind != :file { return io.save(path, text) }

    // This saves reading all of some large file, only to refuse it.
    if io.open(path).read_exact(0, min(found.size, opening_size)) is some(opening) {
      check_replaceable(opening)
    }
  }

  // An update takes turns with a design's saves, so none can land between the check and the write.
  io.update(path, wait: max_wait, found => {
    if found is some(contents) { check_replaceable(contents) }
    copy text.bytes
  }) catch io.Error { reason: :invalid, .. } {
    // A file that's named by its descriptor, as /dev/fd/3 is, can only be written directly.
    io.save(path, text)
  }
}

fn check_replaceable(contents: [u8]) {
  text = contents.strip_prefix(byte_order_mark) else contents
  if not (text.is_empty() or text.starts_with(first_word)) { fail NotAStatement {} }
}
