// What each key does in a sheet. The sheet's list takes Page Up, Page Down, Home and End itself.
import extra/term_ui as ui
import extra/tui { Key }
import ./app { App }

pub fn listen(edit app: App) {
  ui.intercept_keys(
    event => app.mode == :browsing and match event {
      :key(:tab, :shift) => {
        app.turn_sheet(-1)
        true
      }
      :key(key, :plain) => press(edit app, key)
      else => false
    }
  )
}

// Returns false if the key means nothing here.
fn press(edit app: App, key: Key) -> Bool {
  app.notice = none
  match key {
    :tab => app.turn_sheet(1)
    :up | :char('k') => app.move_cursor(-1, 0)
    :down | :char('j') => app.move_cursor(1, 0)
    :left | :char('h') => app.move_cursor(0, -1)
    :right | :char('l') => app.move_cursor(0, 1)
    :enter => app.open_cell()
    :char('a') => app.add_row(match app.sheet {
      :stages => :stage
      :parts => :part
      :events => :burn
    })
    :char('b') => app.add_row(:burn)
    :char('s') => app.add_row(:separation)
    :char('x') | :delete => app.remove_row()
    :char('K') => app.move_row(-1)
    :char('J') => app.move_row(1)
    :char('m') => app.toggle_margins()
    :char('f') => app.fix_tanks()
    :char('c') => app.open_capacity()
    :char('e') => app.is_export_due = true
    :char('u') => app.undo()
    :char('r') => app.redo()
    :char('?') => app.mode = :help
    :char('q') => ui.quit()
    :char(first) => app.open_cell(first)
    else => return false
  }

  true
}
