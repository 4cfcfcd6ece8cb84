// What the screen shows.
import extra/term_ui as ui
import extra/tui { Style }
import ./app { App }
import ./dialogs
import ./keys
import ./sheets { Field, Figure, Page, Sheet }
import ./stage_label
import ./summary
import ./worksheet { Worksheet }

// The cursor is a cell, so its row is only made bold.
pub const theme = ui.Theme { selection: Style { bold: true }, inactive_selection: Style {} }

// A screen with this many rows shows the parts and the sequence together.
const tall_screen = 34

// A sheet's border and headings.
const sheet_trim = 3

pub fn show(edit app: App) {
  keys.listen(edit app)
  ui.with_size((width, rows) => {
    summary.show(app.worksheet.value, width)
    ui.with_size((_, room) => show_sheets(edit app, width, rows, room))
    ui.column(padding: (1, 0), () => show_footer(app))
  })

  if app.mode == :browsing and not ui.has_focus(app.sheet.name) { ui.focus(app.sheet.name) }
  dialogs.show(edit app)
}

// `room` is how many of the screen's rows the summary and the footer have left.
fn show_sheets(edit app: App, width: Size, rows: Size, room: Size) {
  // The stages have to leave a row for the sheet below them.
  most_stage_rows = min(rows / 4, room - 2 * sheet_trim - 1)
  if most_stage_rows < 1 { return show_sheet(edit app, app.sheet, width, :fill) }

  lower_sheets: List<Sheet> = if rows >= tall_screen {
    [:parts, :events]
  } else {
    [app.lower_sheet]
  }

  // While the cursor is on a margin, every stage's cost is shown, if they can all fit.
  count = app.worksheet.design.stages.size
  can_all_fit = count + sheet_trim + lower_sheets.size * (sheet_trim + 1) <= room
  stage_rows = if app.field().is_margin() and can_all_fit {
    count
  } else {
    min(count, most_stage_rows)
  }

  show_sheet(edit app, :stages, width, :fixed(stage_rows + sheet_trim))
  for sheet in lower_sheets { show_sheet(edit app, sheet, width, :fill) }
}

table sheet_keys(sheet: Sheet) -> Str {
  :stages => "a add stage  x delete  J/K move"
  :parts  => "a add part  x delete  J/K move"
  :events => "b burn  s separation  x delete  J/K move"
}

fn show_footer(app: App) {
  if app.saving is :failed(reason) { ui.text("NOT SAVED: {reason}", style: summary.alarm) }

  // A dialog shows its own warnings.
  if app.notice is some(notice) and (app.mode == :browsing or not notice.is_warning) {
    ui.label(
      notice.text,
      style: if notice.is_warning { summary.alarm } else { Style { color: :yellow } },
    )
  } else {
    ui.label("Enter edit  {sheet_keys(app.sheet)}  m margins", style: ui.theme().muted)
  }

  ui.label("Tab next table  c capacity  e export  u undo  ? help  q quit", style: ui.theme().muted)
}

fn show_sheet(edit app: App, sheet: Sheet, screen_width: Size, height: ui.Length) {
  worksheet = app.worksheet
  cursor = app.cursors[Int(sheet)]
  at_cursor: Content = :field(app.field_in(sheet))
  columns = columns_that_fit(app, sheet, screen_width)
  count = sheet.row_count(worksheet.design)
  is_current = sheet == app.sheet

  ui.panel(sheet.title, height: height, () => {
    headings = columns.map(column => heading(column))
    selected = ui.table_list(sheet.name, headings, count, cursor.row, (row, at) => {
      style = Style {
        color: if columns[at].content is :figure(_) { :cyan } else { :usual },
        reverse: is_current and row == cursor.row and columns[at].content == at_cursor,
      }

      text = cell_text(worksheet.value, columns[at].content, row)
      if columns[at].content is :field(field) and field.shows_stage_name() {
        stage_label.show(text, style)
      } else {
        ui.label(text, style: style, align: headings[at].align)
      }
    })

    app.cursors[Int(sheet)].row = selected
  })
}

type Content = field(Field) | figure(Figure)

// A column of numbers is as wide as its widest. Names have no width, and share what's left.
type Column { content: Content, title: Text, width: Size? }

const least_name_width = 8

// A sheet's border and scrollbar.
const side_trim = 3

// Columns are left out if they'd crowd out the names. The cursor's never is, and nor is the last
// figure, which matters most.
fn columns_that_fit(app: App, sheet: Sheet, screen_width: Size) -> List<Column> {
  page = sheet.page(app.field_in(sheet))
  var columns = all_columns(app.worksheet.value, sheet, page)
  for spare in spare_columns(app, sheet, page) {
    width = columns.sum(column => (column.width else least_name_width) + 1) + side_trim
    if width > screen_width { columns.retain(column => column.content != spare) }
  }

  columns
}

// Returns what a narrow screen may leave out, with the first to go first. A margin never takes
// another column's room, unless the cursor is on it.
fn spare_columns(app: App, sheet: Sheet, page: Page) -> List<Content> {
  // A sheet's cursor only counts while it's the current sheet, except that the stages' cursor
  // chooses their page, and `m` moves it from any sheet.
  at_cursor = app.field_in(sheet)
  is_on_margin = at_cursor.is_margin() and (sheet == app.sheet or sheet == :stages)
  fields = if is_on_margin {
    page.fields.filter(field => field.kind == :number and field != at_cursor).reversed()
  } else {
    page.fields.filter(field => field.is_margin())
  }

  lesser_figures = page.figures[..page.figures.size - 1]
  fields.map(field => Content.field(field)) + lesser_figures.map(figure => Content.figure(figure))
}

fn all_columns(worksheet: Worksheet, sheet: Sheet, page: Page) -> List<Column> {
  var columns = List<Column>()
  for field in page.fields {
    columns.push(Column { content: :field(field), title: field.title, width: none })
  }

  for figure in page.figures {
    columns.push(Column { content: :figure(figure), title: figure.title, width: none })
  }

  for edit column in columns {
    if column.content is :field(field) and field.kind != :number { continue }
    var widest = column.title.char_count()
    for row in 0..sheet.row_count(worksheet.design) {
      widest = max(widest, cell_text(worksheet, column.content, row).char_count())
    }

    column.width = widest + 1
  }

  columns
}

fn heading(column: Column) -> ui.TableColumn {
  if column.width is some(width) {
    return ui.TableColumn { title: column.title, width: :fixed(width), align: :right }
  }

  is_stage = column.content is :field(field) and field.kind == :chosen_stage
  ui.TableColumn { title: column.title, width: :weighted(if is_stage { 2 } else { 3 }) }
}

fn cell_text(worksheet: Worksheet, content: Content, row: Size) -> Text {
  match content {
    :field(:event_name) => "{row + 1}. {worksheet.design.events[row].name}"
    :field(field) => field.shown(worksheet.design, row)
    :figure(figure) => figure.shown(worksheet.design, worksheet.outcome, row)
  }
}
