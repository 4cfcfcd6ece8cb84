// What the screen shows.
import extra/term_ui as ui
import extra/tui { Style }
import ./app { App }
import ./dialogs
import ./keys
import ./sheets { Sheet }
import ./summary
import ./worksheet { Worksheet }

// The cursor is a cell, so its row is only made bold.
pub const theme = ui.Theme { selection: Style { bold: true }, inactive_selection: Style {} }

// A screen with this many rows shows the parts and the sequence together.
const tall_screen = 34

// A sheet's border and headings.
const sheet_trim = 3

pub fn show(edit app: App) {
  keys.listen(edit app)
  ui.with_size((_, rows) => {
    summary.show(app.worksheet.value)

    stage_rows = min(app.worksheet.design.stages.size, max(rows / 4, 1))
    show_sheet(edit app, :stages, :fixed(stage_rows + sheet_trim))
    for sheet in [Sheet.parts, Sheet.events] {
      if rows >= tall_screen or sheet == app.lower_sheet { show_sheet(edit app, sheet, :fill) }
    }

    ui.column(padding: (1, 0), () => show_footer(app))
  })

  if app.mode == :browsing and not ui.has_focus(app.sheet.name) { ui.focus(app.sheet.name) }
  dialogs.show(edit app)
}

table sheet_keys(sheet: Sheet) -> Str {
  :stages => "a add stage  x delete  J/K move"
  :parts  => "a add part  x delete  J/K move"
  :events => "b burn  s separation  x delete  J/K move"
}

fn show_footer(app: App) {
  if app.saving is :failed(reason) { ui.text("NOT SAVED: {reason}", style: summary.alarm) }

  if app.mode == :browsing and app.notice is some(notice) {
    ui.label(
      notice.text,
      style: if notice.is_warning { summary.alarm } else { Style { color: :yellow } },
    )
  } else {
    ui.label("Enter edit  {sheet_keys(app.sheet)}", style: ui.theme().muted)
  }

  ui.label("Tab next table  c capacity  e export  u undo  ? help  q quit", style: ui.theme().muted)
}

fn show_sheet(edit app: App, sheet: Sheet, height: ui.Length) {
  worksheet = app.worksheet
  cursor = app.cursors[Int(sheet)]
  columns = columns_of(worksheet.value, sheet)
  count = sheet.row_count(worksheet.design)
  is_current = sheet == app.sheet

  ui.panel(sheet.title, height: height, () => {
    selected = ui.table_list(sheet.name, columns, count, cursor.row, (row, column) => {
      style = Style {
        color: if column < sheet.fields().size { :usual } else { :cyan },
        reverse: is_current and row == cursor.row and column == cursor.column,
      }

      text = cell_text(worksheet.value, sheet, row, column)
      ui.label(text, style: style, align: columns[column].align)
    })

    app.cursors[Int(sheet)].row = selected
  })
}

// A number is never cut short to make room for a name.
fn columns_of(worksheet: Worksheet, sheet: Sheet) -> List<ui.TableColumn> {
  headings = sheet.fields().map(field => (field.title, field.is_number))
    + sheet.figures().map(figure => (figure.title, true))

  var columns = List<ui.TableColumn>()
  for column, (title, is_number) in headings {
    if not is_number {
      columns.push(ui.TableColumn { title, width: :weighted(if column == 0 { 3 } else { 2 }) })
      continue
    }

    var width = title.char_count()
    for row in 0..sheet.row_count(worksheet.design) {
      width = max(width, cell_text(worksheet, sheet, row, column).char_count())
    }

    columns.push(ui.TableColumn { title, width: :fixed(width + 1), align: :right })
  }

  columns
}

fn cell_text(worksheet: Worksheet, sheet: Sheet, row: Size, column: Size) -> Text {
  fields = sheet.fields()
  if column >= fields.size {
    return sheet.figures()[column - fields.size].shown(worksheet.design, worksheet.outcome, row)
  }

  text = fields[column].shown(worksheet.design, row)
  if fields[column] == :event_name { "{row + 1}. {text}" } else { text }
}
