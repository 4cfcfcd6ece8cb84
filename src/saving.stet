// Decides when the design is saved, and makes sure of it as a run ends.
import io
import system
import extra/term_ui as ui
import ./app { App }
import ./design_file { DesignFile }

const time_between_tries = 5s

// This runs after each frame.
pub fn save_if_due(edit app: App, design_path: Path) {
  record_interrupted_save(edit app)
  if app.saving is :due
      or (app.saving is :failed(_) and ui.every("save again", time_between_tries)) {
    save(edit app, design_path)
  }
}

// Checks the file as a run ends. Returns `exit_code`, or 1 if the design had to be printed.
pub fn finish(edit app: App, design_path: Path, exit_code: u8) -> u8 {
  // Rule 7 of NOTES.md. An earlier save doesn't count, since the file may have changed since.
  claim old app.saving == :untouched
    or (design_file.holds(design: app.worksheet.design) returned true)
    or (design_file.save(design: app.worksheet.design) returned _)
    or (result == 1 and Console.print(app.worksheet.design.to_json()) called)
  claim app.worksheet.design == old app.worksheet.design

  record_interrupted_save(edit app)
  if app.saving is :untouched { return exit_code }
  if app.saving is :saved and design_file.holds(design_path, app.worksheet.design) {
    return exit_code
  }

  save(edit app, design_path)
  :failed(reason) = app.saving else return exit_code

  Console.print(app.worksheet.design.to_json())
  io.report(
    1,
    "burns: can't save the design, so it's printed above: {system.unquoted_line(reason)}",
  )
}

fn save(edit app: App, design_path: Path) {
  // The design only counts as saved once the save of that very design has succeeded.
  claim if app.saving == :saved { design_file.save(design: app.worksheet.design) returned _ }

  design_file.save(design_path, app.worksheet.design) catch e { return app.record_save("{e}") }

  app.record_save(none)
}

// A panic takes back its key's edit, which may be in the file by then. That shows as a save of some
// other design than the one on the screen, and counts as a save that failed.
fn record_interrupted_save(edit app: App) {
  claim if app.saving == :saved { old app.saving == :saved }

  if app.saving is :untouched | :saved
      and DesignFile.expected().design.value != app.worksheet.design {
    app.record_save("the last save was cut short")
  }
}
