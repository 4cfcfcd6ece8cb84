// The state of the interface, and what the designer can do to it. There are no ports here.
import ./design { Design }
import ./edits { NewRow, Refusal }
import ./sheets { Field, Sheet }
import ./units { kilograms }
import ./worksheet { Worksheet }

// `column` is a position in the sheet's fields. `row` is 0 in a sheet that has no rows.
pub data Cursor { row: Size = 0, column: Size = 0 }

// What has the keyboard. `cell` and `stage_list` are about the cell at the cursor.
pub type Mode = browsing | cell | capacity | stage_list(selected: Size) | help

// The answer to the last key.
pub data Notice { text: Text, is_warning: Bool = false }

// The worksheet on the far side of an edit, and where the cursor was for that edit.
pub data Version { worksheet: Frozen<Worksheet>, sheet: Sheet, cursor: Cursor }

// It's only `untouched` until this run first changes the design.
pub type Saving = untouched | saved | due | failed(reason: Text)

pub type App {
  // The screen copies this state for each key, so what's large is frozen.
  pub readonly worksheet: Frozen<Worksheet>,
  pub readonly sheet: Sheet = :parts,
  // The one of parts and events that's drawn when there isn't room for both.
  pub readonly lower_sheet: Sheet = :parts,
  pub cursors: [Cursor; 3] = [Cursor {}; 3],
  pub mode: Mode = :browsing,
  pub typed: Text = "",
  pub notice: Notice? = none,
  pub readonly earlier: List<Version> = [],
  undone: List<Version> = [],
  pub readonly saving: Saving = :untouched,
  pub is_export_due: Bool = false,
}
  // Whatever changes the design asks for a save, and only a save takes that back.
  claim every method except [record_save] {
    @saving == :due or (@saving == old @saving and @worksheet.design == old @worksheet.design)
  }
  // Not even a save makes it look as if this run had changed nothing.
  claim every method { old @saving == :untouched or @saving != :untouched }

pub fn App.new(take design: Design) -> App { App { worksheet: Frozen.of(Worksheet.new(design)) } }

pub fn App.cursor(self) -> Cursor { @cursors[Int(@sheet)] }
pub fn App.field(self) -> Field { @field_in(@sheet) }
pub fn App.field_in(self, sheet: Sheet) -> Field { sheet.fields()[@cursors[Int(sheet)].column] }
fn App.row_count(self) -> Size { @sheet.row_count(@worksheet.design) }

// Moves to a later or an earlier sheet, and wraps around.
pub fn App.turn_sheet(edit self, by: Int) {
  @go_to(Sheet.all[(Int(@sheet) + by).floor_mod(Sheet.all.size)])
}

fn App.go_to(edit self, sheet: Sheet) {
  @sheet = sheet
  if sheet != :stages { @lower_sheet = sheet }
}

// The cursor stops at the sheet's edges.
pub fn App.move_cursor(edit self, down: Int, right: Int) {
  row = (@cursor().row + down).clamp(0, max(@row_count() - 1, 0))
  column = (@cursor().column + right).clamp(0, @sheet.fields().size - 1)
  @cursors[Int(@sheet)] = Cursor { row, column }
}

// Turns the stages to their margins or back, by moving their own cursor, from whichever sheet.
pub fn App.toggle_margins(edit self) {
  field: Field = if @field_in(:stages).is_margin() { :stage_name } else { :reserve }
  column = Sheet.stages.fields().find(field) else panic("it's one of a stage's fields")
  @cursors[Int(Sheet.stages)].column = column
}

// Starts to edit the cell at the cursor. As in a spreadsheet, `key` replaces a number or a name.
pub fn App.open_cell(edit self, key: Char? = none) {
  field = @field()
  row = @cursor().row
  if @row_count() == 0 or (key is some(first) and not field.can_start_with(first)) { return }

  match field.kind {
    :chosen_stage => @mode = :stage_list(@sheet.stage_of(@worksheet.design, row))
    // Every number in the sequence belongs to a burn.
    :number if @sheet == :events and sheets.burn_at(@worksheet.design, row) is none =>
      @warn(edits.not_a_burn)
    :number => @start_typing(key, editable(field.shown(@worksheet.design, row)))
    :name => @start_typing(key, field.shown(@worksheet.design, row))
  }
}

fn App.start_typing(edit self, key: Char?, take current: Text) {
  @mode = :cell
  @typed = if key is some(first) { "{first}" } else { current }
}

pub fn App.open_capacity(edit self) {
  @mode = :capacity
  @typed = @worksheet.design.capacity_kg.map(mass => editable(mass.text())) else ""
}

fn editable(number: Str) -> Text { number.replace(",", "").without_trailing_zeros() }

// Applies what was typed or chosen. A blank leaves a cell as it was. If that's refused, the dialog
// stays open.
pub fn App.accept(edit self) {
  (mode, sheet, field, row, typed) = (@mode, @sheet, @field(), @cursor().row, copy @typed)
  if mode == :cell and typed.is_blank() { return @cancel() }

  is_applied = @change((edit design) => match mode {
    :cell => edits.enter(edit design, field, row, typed)
    :capacity => edits.enter_capacity(edit design, typed)
    :stage_list(stage) => edits.assign_stage(edit design, sheet, row, stage)
    :browsing | :help => {}
  })

  if is_applied { @mode = :browsing }
}

// A dialog's warning closes with it.
pub fn App.cancel(edit self) {
  @mode = :browsing
  if @notice?.is_warning == true { @notice = none }
}

// Adds a row, and asks for a name to replace its stock one.
pub fn App.add_row(edit self, kind: NewRow) {
  @go_to(edits.sheet_of(kind))
  var row = @cursor().row
  _ = @change((edit design) => { row = edits.add_row(edit design, kind, row) })
  @cursors[Int(@sheet)] = Cursor { row }
  (@mode, @typed) = (:cell, "")
}

pub fn App.remove_row(edit self) {
  if @row_count() == 0 { return }
  (sheet, row) = (@sheet, @cursor().row)
  _ = @change((edit design) => edits.remove_row(edit design, sheet, row))
  @move_cursor(0, 0)
}

// Swaps the row with the one that's `down` below it, and follows it.
pub fn App.move_row(edit self, down: Int) {
  (sheet, row) = (@sheet, @cursor().row)
  other = row + down
  if not (0 <= other < @row_count()) { return }
  _ = @change((edit design) => edits.swap_rows(edit design, sheet, row, other))
  @move_cursor(down, 0)
}

// Turns the tanks of the stage at the cursor into a part.
pub fn App.fix_tanks(edit self) {
  claim @sheet == old @sheet and @cursors == old @cursors
  claim identical(self, App { ..old self, notice: @notice })
    or (@sheet == :stages
      and edits.has_only_fixed_tanks(@worksheet.design, old @worksheet.design, @cursor().row))

  if @sheet != :stages { return }
  (worksheet, row) = (copy @worksheet, @cursor().row)
  if @change((edit design) => { design = edits.with_fixed_tanks(worksheet.value, row) }) {
    @notice = Notice { text: "The tanks of {worksheet.design.stages[row].name} are now a part." }
  }
}

// Rule 9 of NOTES.md. This is only here to be proved.
pub fn one_undo_unfixes_tanks(take app: App) -> Bool {
  claim result

  was = copy app.worksheet.design
  app.fix_tanks()
  if app.worksheet.design != was { app.undo() }
  app.worksheet.design == was
}

// Every edit comes through here. Returns false if it was refused.
fn App.change(edit self, apply: fn(edit Design) fails Refusal) -> Bool {
  var design = copy @worksheet.design
  apply(edit design) catch refusal {
    @warn(refusal.message)
    return false
  }

  @notice = none
  if design == @worksheet.design { return true }

  @earlier.push(Version { worksheet: @worksheet, sheet: @sheet, cursor: @cursor() })
  @undone.clear()
  @replace_worksheet(Frozen.of(Worksheet.new(design)))
  true
}

pub fn App.undo(edit self) {
  version = @earlier.pop() else return @warn("There's nothing to undo.")
  @undone.push(Version { ..version, worksheet: @worksheet })
  @restore(version)
}

pub fn App.redo(edit self) {
  version = @undone.pop() else return @warn("There's nothing to redo.")
  @earlier.push(Version { ..version, worksheet: @worksheet })
  @restore(version)
}

fn App.restore(edit self, version: Version) {
  @replace_worksheet(version.worksheet)
  @go_to(version.sheet)
  @cursors[Int(@sheet)] = version.cursor
  @move_cursor(0, 0)
}

// Says what the change did to the launch mass.
fn App.replace_worksheet(edit self, take next: Frozen<Worksheet>) {
  if @worksheet.outcome.launch() is some(was)
      and next.outcome.launch() is some(now)
      and now != was {
    direction = if now > was {
      "added {kilograms(now - was)} kg to"
    } else {
      "took {kilograms(was - now)} kg off"
    }

    @notice = Notice { text: "That {direction} the launch mass." }
  }

  @worksheet = next
  @saving = :due
}

// `failure` is none if the save succeeded.
pub fn App.record_save(edit self, take failure: Text?) {
  @saving = if failure is some(reason) { :failed(reason) } else { :saved }
}

pub fn App.warn(edit self, text: Str) { @notice = Notice { text, is_warning: true } }
