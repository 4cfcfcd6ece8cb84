// What each key does in a sheet. The sheet's list takes Page Up, Page Down, Home and End itself.
import extra/term_ui as ui
import extra/tui { Key }
import ./app { App }

pub fn listen(edit app: App) {
  ui.intercept_keys(event => match event {
    :key(:tab, :shift) => {
      app.turn_sheet(-1)
      true
    }
    :key(key, :plain) => press(edit app, key)
    else => false
  })
}

// Returns false if the key means nothing here.
fn press(edit app: App, key: Key) -> Bool {
  match key {
    :tab => app.turn_sheet(1)
    :up | :char('k') => app.move_cursor(-1, 0)
    :down | :char('j') => app.move_cursor(1, 0)
    :left | :char('h') => app.move_cursor(0, -1)
    :right | :char('l') => app.move_cursor(0, 1)
    :char('q') => ui.quit()
    else => return false
  }

  true
}
