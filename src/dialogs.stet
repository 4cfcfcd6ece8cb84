// The dialogs that open over the sheets.
import extra/term_ui as ui
import extra/tui { Style }
import ./app { App }
import ./stage_label
import ./summary

const width: ui.Length = :fixed(60)

// At 80 columns, this leaves even the widest cost in sight beside it.
const margin_width: ui.Length = :fixed(44)

pub fn show(edit app: App) {
  match app.mode {
    :browsing => {}
    :cell => {
      (field, row) = (app.field(), app.cursor().row)
      name = app.sheet.fields()[0].shown(app.worksheet.design, row)

      // The name comes last, since a long title is cut short.
      ask(edit app, "{field.question}: {name}", field.shown(app.worksheet.design, row))
    }
    :capacity => ask(edit app, "Launcher's capacity in kg", "not set")
    :stage_list(selected) => choose_stage(edit app, selected)
    :help => show_help(edit app)
  }
}

fn ask(edit app: App, title: Str, placeholder: Str) {
  is_margin = app.mode == :cell and app.field().is_margin()
  ui.dialog("ask", title, width: if is_margin { margin_width } else { width }, () => {
    is_entered = ui.text_input("answer", edit app.typed, placeholder: placeholder)
    if app.notice is some(notice) and notice.is_warning {
      ui.text(notice.text, style: summary.alarm)
    }

    ui.label("Enter accept  Ctrl-U clear  Esc cancel", style: ui.theme().muted)

    if is_entered { app.accept() }
    if ui.is_pressed(:escape) { app.cancel() }
  })
}

fn choose_stage(edit app: App, selected: Size) {
  worksheet = copy app.worksheet
  stages = worksheet.design.stages
  ui.dialog("choose", "Which stage?", width: width, () => {
    chosen = ui.list("choices", stages.size, selected, height: :at_most(10), at => {
      stage_label.show(stages[at].name, Style { reverse: at == selected })
    })

    ui.label("↑↓ choose  Enter accept  Esc cancel", style: ui.theme().muted)

    app.mode = :stage_list(chosen)
    if ui.is_pressed(:char('k')) and chosen > 0 { app.mode = :stage_list(chosen - 1) }
    if ui.is_pressed(:char('j')) and chosen + 1 < stages.size { app.mode = :stage_list(chosen + 1) }
    if ui.is_pressed(:enter) { app.accept() }
    if ui.is_pressed(:escape) { app.cancel() }
  })
}

const help_text = """
  Arrows, h j k l  move              Tab    next table
  Enter, a digit   edit the cell     a      add a row
  b, s             add a burn or a separation
  J, K             move a row        x      delete a row
  m                show or hide the stages' margins
  f                on a stage, fix its tanks as a part
  c                launch capacity   u, r   undo, redo
  e                export statement  q      quit

  Growth %     an allowance that's added once to a basic mass
  Tank %       tank mass, as a share of its fuel and reserve
  Reserve %    reserve fuel: a share of what the stage burns,
               which it carries as well and never burns
  System %     system margin: a share of the stage's parts and
               tanks with their growth, dropped with the stage
  +Δv %        speed margin: the burn is flown at Δv plus this
  +1 kg costs  launch mass for each kg more, after growth
  Sheds kg     a burn's fuel, or the mass that's dropped
  Leaves kg    the whole spacecraft's mass after that step

  The sequence runs from launch, at the top, to arrival.
  A probe or a heat shield is a stage with no burns.
  """

fn show_help(edit app: App) {
  ui.dialog("help", "Help (Esc closes it)", width: :fixed(66), () => {
    for line in help_text.lines() { ui.label(line) }
    if ui.is_pressed(:escape) or ui.is_pressed(:char('?')) or ui.is_pressed(:char('q')) {
      app.cancel()
    }
  })
}
