// What the screen shows, and what each key does.
import extra/term_ui as ui
import ./design { Design }
import ./units

const part_columns = [
  ui.TableColumn { title: "Part" },
  ui.TableColumn { title: "Stage" },
  ui.TableColumn { title: "With growth kg", width: :fixed(14), align: :right },
]

pub fn show(design: Design) {
  ui.panel("Parts", height: :fill, () => {
    _ = ui.table_list("parts", part_columns, design.parts.size, 0, (row, column) => {
      part = design.parts[row]
      match column {
        0 => ui.label(part.name)
        1 => ui.label(design.stages[part.stage].name)
        else => ui.label(units.kilograms(part.grown()), align: :right)
      }
    })
  })

  if ui.is_pressed(:char('q'), help: "quit") { ui.quit() }
  ui.key_help()
}
