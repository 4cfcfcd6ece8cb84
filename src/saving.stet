// Decides when the design is saved, and makes sure of it as a run ends.
import io
import system
import extra/term_ui as ui
import ./app { App }
import ./design_file { DesignFile }

const time_between_tries = 5s

fn save(edit app: App, design_path: Path) {
  // The design only counts as saved once the save of that very design has succeeded.
  claim if app.saving == :saved { design_file.save(design: app.worksheet.design) returned _ }

  design_file.save(design_path, app.worksheet.design) catch e { return app.record_save("{e}") }

  app.record_save(none)
}

// A panic takes back its key's edit, which may be in the file by then.
fn check_last_save(edit app: App) {
  claim if app.saving == :saved { old app.saving == :saved }

  if app.saving is :untouched | :saved
      and DesignFile.expected().design.value != app.worksheet.design {
    app.record_save("the last save was cut short")
  }
}

pub fn save_if_due(edit app: App, design_path: Path) {
  check_last_save(edit app)
  is_due = match app.saving {
    :untouched | :saved => false
    :due => true
    :failed(_) => ui.every("save again", time_between_tries)
  }

  if is_due { save(edit app, design_path) }
}

// Returns `exit_code`, or 1 if the design had to be printed.
pub fn finish(edit app: App, design_path: Path, exit_code: u8) -> u8 {
  // Rule 10 of NOTES.md. An earlier save doesn't count, since the file may have changed since.
  claim old app.saving == :untouched
    or (design_file.holds(design: app.worksheet.design) returned true)
    or (design_file.save(design: app.worksheet.design) returned _)
    or (result == 1 and Console.print(app.worksheet.design.to_json()) called)
  claim app.worksheet.design == old app.worksheet.design

  check_last_save(edit app)
  is_due = match app.saving {
    :untouched => false
    :saved => not design_file.holds(design_path, app.worksheet.design)
    :due | :failed(_) => true
  }

  if is_due { save(edit app, design_path) }
  if app.saving is :failed(reason) {
    Console.print(app.worksheet.design.to_json())
    return io.report(
      1,
      "burns: can't save the design, so it's printed above: {system.unquoted_line(reason)}",
    )
  }

  exit_code
}
