// Exports the mass statement to its file.
import file_details
import io
import ./app { App, Notice }
import ./run_paths { RunPaths }
import ./statement

table Refusal      | message: LogLine {
  designs_own_file | "that's the design's own file."
  not_a_statement  | "that file isn't a mass statement."
}

Refusal is Shown {
  fn text(self) -> LogLine { @message }
}

// How long to wait for another run that's writing the same file.
const max_wait = 2s

pub fn export(edit app: App, paths: RunPaths) {
  claim never uses files except [files.read, save]
  claim before save(written, _) { io.is_same_file(written, paths.design) returned false }
  claim before save(written, _) { is_same_place(written, paths.design) returned false }

  app.is_export_due = false
  {
    check_target(paths)
    save(paths.statement, statement.to_csv(app.worksheet.value, paths.design_as_typed))
  } catch e {
    return app.warn("Not exported: {e}")
  }

  app.notice = Notice { text: "Exported the mass statement to {paths.statement.display()}" }
}

// This has all that an export refuses.
fn check_target(paths: RunPaths) {
  if is_same_place(paths.statement, paths.design) { fail Refusal.designs_own_file }
  check_replaceable(opening_of(paths.statement))
}

// A new design has no file yet, so this also compares the names that a save would write to. Both
// paths are the user's own, so their links are safe to follow.
fn is_same_place(a: Path, b: Path) -> Bool {
  io.is_same_file(a, b) or io.is_within(file_details.resolve_link(a), file_details.resolve_link(b))
}

// Returns just enough of a file to tell whether it's a statement. A device such as /dev/null counts
// as empty, since it has nothing to lose, and reading it could wait forever.
fn opening_of(path: Path) -> List<u8> {
  found = io.stat(path) else return []
  if found.kind != :file { return [] }
  io.open(path).read_exact(0, min(found.size, statement.opening_size)) else []
}

fn check_replaceable(contents: [u8]) {
  if not statement.is_empty_or_statement(contents) { fail Refusal.not_a_statement }
}

fn save(path: Path, text: Str) {
  if not replace_in_turn(path, text) { io.save(path, text) }
}

// Another run may have saved a design there since the check. So this takes its turn with those
// saves, and checks again. Returns false if the file can only be written directly, because it's a
// device, or is named by its descriptor, as /dev/fd/3 is.
fn replace_in_turn(path: Path, text: Str) -> Bool {
  if io.stat(path) is some(found) and found.kind != :file { return false }

  io.update(path, wait: max_wait, found => {
    if found is some(contents) { check_replaceable(contents) }
    copy text.bytes
  }) catch io.Error { reason: :invalid, .. } {
    return false
  }

  true
}
