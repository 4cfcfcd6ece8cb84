// burns FILE
//
// A worksheet for a spacecraft's mass and burns.
import cli
import io
import screen_io { ScreenIo }
import terminal
import extra/term_ui as ui
import ./app { App }
import ./design { Design }
import ./view

// Works out a spacecraft's launch mass, from the design in FILE.
data Options { file: cli.File }

Options is cli.Cli { file as "FILE" }

// How long the program has to finish after a signal such as SIGTERM.
const time_to_stop = 5s

// With the mouse off, the terminal can select and copy figures.
const screen_options = ui.Options { theme: view.theme, uses_mouse: false }

// A file that isn't there yet starts a new design.
fn load(path: Path) -> Design {
  bytes = io.read(path) catch io.Error { reason: :missing, .. } { return Design.new() }
  Design.from_json(bytes)
}

// Takes over the terminal, runs the view until it ends, and then puts the terminal back.
fn run_on_screen(edit app: App) -> ui.Ending {
  (ending, received) = terminal.full_screen(time_to_stop, screen => with ScreenIo = screen.io() {
    ui.run(edit app, screen_options, (edit draft, edit provider) => with ui.View = edit provider {
      view.show(edit draft)
    })
  })

  // If a signal stopped the program, it exits by that signal once main has returned.
  if received is some(signal) { Signals.exit_with_signal(signal) }
  ending
}

fn main() -> u8 {
  options = cli.read<Options>("burns") catch e { return cli.report(e) }
  design = load(options.file.path()) catch e {
    return io.report(1, "burns: can't open the design: {e}")
  }

  var app = App.new(design)
  ending = run_on_screen(edit app) catch e {
    return io.report(1, "burns: can't use the terminal: {e}")
  }

  match ending {
    :quit => 0
    :interrupted => 130  // as a shell reports Ctrl-C
  }
}
