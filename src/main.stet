// burns FILE [--statement CSV]
//
// A worksheet for a spacecraft's mass and burns.
import cli
import io
import screen_io { ScreenIo }
import terminal
import extra/term_ui as ui
import ./app { App }
import ./design_file { DesignFile }
import ./exporting
import ./run_paths { RunPaths }
import ./saving
import ./view

// Works out a spacecraft's launch mass from the design in FILE, and saves each edit there.
data Options {
  file: cli.File,
  statement: cli.File?,  // where to export the mass statement (default: mass-statement.csv)
}

Options is cli.Cli { file as "FILE", statement as "--statement CSV" }

fn Options.paths(self) -> RunPaths {
  statement: Path = if @statement is some(given) { given.path() } else { "mass-statement.csv" }
  RunPaths { design: @file.path(), design_as_typed: @file.text(), statement }
}

// How long the program has to finish after a signal such as SIGTERM.
const time_to_stop = 5s

// With the mouse off, the terminal can select and copy figures.
const screen_options = ui.Options { theme: view.theme, uses_mouse: false }

// Nothing else writes a file, so nothing can go around the checks in these two.
claim never uses files except [files.read, design_file.save, exporting.export]

// Nothing else can say that the design has been saved.
claim never uses App.record_save except [saving.save, saving.record_interrupted_save]

// Takes over the terminal, runs the view until it ends, and then puts the terminal back.
fn run_on_screen(edit app: App, paths: RunPaths) -> ui.Ending {
  (ending, received) = terminal.full_screen(time_to_stop, screen => with ScreenIo = screen.io() {
    ui.run(edit app, screen_options, (edit draft, edit provider) => with ui.View = edit provider {
      view.show(edit draft)
      saving.save_if_due(edit draft, paths.design)
      if draft.is_export_due { exporting.export(edit draft, paths) }
    })
  })

  // If a signal stopped the program, it exits by that signal once main has returned.
  if received is some(signal) { Signals.exit_with_signal(signal) }
  ending
}

// Returns the exit code.
fn work_on(paths: RunPaths) -> u8 {
  claim saving.finish called

  var app = App.new(DesignFile.expected().design.value)
  exit_code: u8 = match run_on_screen(edit app, paths) {
    :quit => 0
    :interrupted => 130  // as a shell reports Ctrl-C
  } catch e {
    io.report(1, "burns: can't use the terminal: {e}")
  }

  saving.finish(edit app, paths.design, exit_code)
}

fn main() -> u8 {
  options = cli.read<Options>("burns") catch e { return cli.report(e) }
  paths = options.paths()
  expected = design_file.open(paths.design) catch e {
    return io.report(1, "burns: can't open the design: {e}")
  }

  with DesignFile = expected { work_on(paths) }
}
