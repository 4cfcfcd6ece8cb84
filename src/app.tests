// Compares the app with a plain model of editing, in which a part or a step names its stage by a
// tag that never changes.
import ./design { Burn, Event, Part, Stage }
import ./samples { Position, burn, design_of, part, separation, stage }
import ./units { Mass, Percentage, Tenths }

data Model {
  // One for each stage. A part's or an event's `stage` is one of these.
  tags: List<Size>,
  stages: List<Stage>,
  parts: List<Part>,
  events: List<Event>,
  capacity_kg: Mass? = none,
}

fn Model.position(self, tag: Size) -> Size { @tags.find(tag) else panic("its stage is gone") }

fn Model.design(self) -> Design {
  design_of(
    @stages,
    @parts.map(row => Part { ..row, stage: @position(row.stage) }),
    @events.map(row => Event { ..row, stage: @position(row.stage) }),
    @capacity_kg,
  )
}

type Edit =
  | enter(Field, Position, u8)
  | add(NewRow, Position)
  | delete(Sheet, Position)
  | move_down(Sheet, Position)
  | fix_tanks(Sheet, Position)
  | capacity(u8)

type Action = make(Edit) | undo | redo

fn Model.enter(edit self, field: Field, row: Size, number: u8) {
  chosen = @tags[Int(number) % @tags.size]
  match field {
    :stage_name => if not @stages.any(other => other.name == "{number}") {
      @stages[row].name = "{number}"
    }
    :tank => @stages[row].tank_percent = Percentage(number)
    :tank_growth => @stages[row].tank_growth_percent = Percentage(number)
    :reserve => @stages[row].reserve_percent = Percentage(number)
    :system_margin => @stages[row].system_margin_percent = Percentage(number)
    :part_name => @parts[row].name = "{number}"
    :part_stage => @parts[row].stage = chosen
    :basic_mass => @parts[row].basic_kg = units.Kilograms(number)
    :growth => @parts[row].growth_percent = Percentage(number)
    :event_name => @events[row].name = "{number}"
    :event_stage => @events[row].stage = chosen
    :delta_v => if @events[row].action is :burn(was) {
      @events[row].action = :burn(Burn { ..was, delta_v_m_s: Tenths(number) })
    }
    :isp => if @events[row].action is :burn(was) and number >= 1 {
      @events[row].action = :burn(Burn { ..was, isp_s: Tenths(number) })
    }
    :speed_margin => if @events[row].action is :burn(was) {
      @events[row].action = :burn(Burn { ..was, margin_percent: Percentage(number) })
    }
  }
}

fn Model.add(edit self, kind: NewRow, row: Size) {
  match kind {
    :stage => {
      @tags.push((@tags.max() else 0) + 1)
      names = List.filled_by(@tags.size, later => "Stage {@tags.size + later}")
      name = names.first_where(x => @stages.all(other => other.name != x)) else panic("one is free")
      @stages.push(Stage { name, tank_percent: 10 })
    }
    :part => @parts.insert(min(row + 1, @parts.size), part(@parts.get(row)?.stage else @tags[0], 0))
    :burn => {
      by = @events.get(row)?.stage else @tags[0]
      impulses = @events.filter_map(event => {
        if event.stage == by and event.action is :burn(firing) { firing.isp_s } else { none }
      })

      @events.insert(min(row + 1, @events.size), burn(by, 0, impulses.first() else 320))
    }
    :separation => {
      of = @events.get(row)?.stage else @tags[@tags.size - 1]
      @events.insert(min(row + 1, @events.size), Event { ..separation(of), name: "Separation" })
    }
  }
}

fn Model.delete(edit self, sheet: Sheet, row: Size) {
  match sheet {
    :parts => @parts.remove(row)
    :events => @events.remove(row)
    :stages => {
      in_use = @parts.map(item => item.stage) + @events.map(event => event.stage)
      if @tags.size == 1 or in_use.has(@tags[row]) { return }
      @tags.remove(row)
      @stages.remove(row)
    }
  }
}

fn Model.move_down(edit self, sheet: Sheet, row: Size) {
  match sheet {
    :parts => @parts.swap(row, row + 1)
    :events => @events.swap(row, row + 1)
    :stages => {
      @tags.swap(row, row + 1)
      @stages.swap(row, row + 1)
    }
  }
}

fn Model.fix_tanks(edit self, row: Size) {
  :settled(budget) = Worksheet.new(@design()).outcome else return

  // This works back from "Tanks kg" to the one basic mass that grows to it.
  growth = @stages[row].tank_growth_percent
  grams = Int(i128(budget.sizing.tanks[row]) * 10_000 / (10_000 + growth.units))
  if grams == 0 or grams > 1_000_000_000_000 { return }

  @parts.push(Part {
    ..part(@tags[row], units.Kilograms.units(grams), growth),
    name: "Fixed tanks",
  })

  @stages[row].tank_percent = 0
  @stages[row].tank_growth_percent = 0
}

// Puts the cursor on that row, or as near as there is one.
fn App.point_at(edit self, sheet: Sheet, row: Size, column: Size = 0) -> Size {
  @go_to(sheet)
  @move_cursor(row - @cursor().row, column - @cursor().column)
  @cursor().row
}

fn edit_both(edit app: App, edit model: Model, change: Edit) {
  match change {
    :enter(field, near, number) => {
      sheet = Sheet.all.first_where(x => x.fields().has(field)) else panic("{field}")
      row = app.point_at(sheet, near, sheet.fields().find(field) else panic("{field}"))
      if app.row_count() > 0 { model.enter(field, row, number) }
      app.open_cell()
      if app.mode is :stage_list(_) { app.mode = :stage_list(Int(number) % model.tags.size) }
      app.typed = "{number}"
      app.accept()
    }
    :add(kind, near) => {
      model.add(kind, app.point_at(edits.sheet_of(kind), near))
      app.add_row(kind)
    }
    :delete(sheet, near) => {
      row = app.point_at(sheet, near)
      if app.row_count() > 0 { model.delete(sheet, row) }
      app.remove_row()
    }
    :move_down(sheet, near) => {
      row = app.point_at(sheet, near)
      if row + 1 < app.row_count() { model.move_down(sheet, row) }
      app.move_row(1)
    }
    :fix_tanks(sheet, near) => {
      row = app.point_at(sheet, near)
      if sheet == :stages { model.fix_tanks(row) }
      app.fix_tanks()
    }
    :capacity(number) => {
      model.capacity_kg = units.Kilograms(number)
      app.open_capacity()
      app.typed = "{number}"
      app.accept()
    }
  }

  app.mode = :browsing
}

test "an edit changes what it names and nothing else, says what it cost, and is due to be saved" (
  actions: List<Action>,
  tank_growth: u8,
) {
  // The stages look alike, so only their tags tell them apart.
  var model = Model {
    tags: [0, 1, 2],
    stages: List.filled(3, stage(10, Percentage(tank_growth))),
    parts: [part(0, 100, 5), part(2, 30)],
    events: [burn(2, 500), separation(2), burn(0, 700, 310)],
  }

  var app = App.new(model.design()), past = List<Model>(), future = List<Model>()
  for action in actions.first_items(30) {
    was = copy model
    (app.saving, app.notice) = (:saved, none)
    match action {
      :make(change) => {
        edit_both(edit app, edit model, change)
        if model.design() != was.design() {
          past.push(was)
          future.clear()
        }
      }
      :undo => {
        app.undo()
        if past.pop() is some(earlier) { future.push(replace(edit model, earlier)) }
      }
      :redo => {
        app.redo()
        if future.pop() is some(later) { past.push(replace(edit model, later)) }
      }
    }

    expect app.worksheet.design == model.design()
    expect (app.saving == :due) == (model.design() != was.design())
    said: Text? = if app.notice is some(notice) and not notice.is_warning {
      notice.text
    } else {
      none
    }

    if action is :make(:fix_tanks(_, _)) and model != was {
      expect said == "The tanks of {model.stages[app.cursor().row].name} are now a part."
    } else {
      expect said == expected_notice(was, model)
    }
  }
}

// These are few, so that they often clash with each other and with the stock names.
type StageEdit = add | delete(Position) | move_down(Position) | rename(Position, Position) | undo

test "however stages are edited, no two come to share a name" (changes: List<StageEdit>) {
  var app = App.new(Design.new())
  for change in changes.first_items(30) {
    if change is :delete(row) | :move_down(row) | :rename(row, _) { _ = app.point_at(:stages, row) }
    match change {
      :add => app.add_row(:stage)
      :delete(_) => app.remove_row()
      :move_down(_) => app.move_row(1)
      :rename(_, number) => {
        app.open_cell()
        app.typed = " Stage {number + 2}"
        app.accept()
      }
      :undo => app.undo()
    }

    app.cancel()
    names = app.worksheet.design.stages.map(row => row.name)
    expect Set.of(names).size == names.size
  }
}

fn expected_notice(was: Model, now: Model) -> Text? {
  before = try Worksheet.new(was.design()).outcome.launch()
  after = try Worksheet.new(now.design()).outcome.launch()
  amount = samples.written((after - before).abs(), 3).with_commas()
  if after > before { return "That added {amount} kg to the launch mass." }
  if after < before { "That took {amount} kg off the launch mass." } else { none }
}
