// The state of the interface, and what the designer can do to it. There are no ports here.
import ./design { Design }
import ./sheets { Field, Sheet }
import ./worksheet { Worksheet }

// `column` is a position in the sheet's fields. `row` is 0 in a sheet that has no rows.
pub data Cursor { row: Size = 0, column: Size = 0 }

pub data App {
  // The screen copies this state for each key, so what's large is frozen.
  worksheet: Frozen<Worksheet>,
  sheet: Sheet = :parts,
  // The one of parts and events that's drawn when there isn't room for both.
  lower_sheet: Sheet = :parts,
  cursors: [Cursor; 3] = [Cursor {}; 3],
}

pub fn App.new(take design: Design) -> App { App { worksheet: Frozen.of(Worksheet.new(design)) } }

pub fn App.cursor(self) -> Cursor { @cursors[Int(@sheet)] }
pub fn App.field(self) -> Field { @sheet.fields()[@cursor().column] }
fn App.row_count(self) -> Size { @sheet.row_count(@worksheet.design) }

// Moves to a later or an earlier sheet, and wraps around.
pub fn App.turn_sheet(edit self, by: Int) {
  @sheet = Sheet.all[(Int(@sheet) + by).floor_mod(Sheet.all.size)]
  if @sheet != :stages { @lower_sheet = @sheet }
}

// The cursor stops at the sheet's edges.
pub fn App.move_cursor(edit self, down: Int, right: Int) {
  row = (@cursor().row + down).clamp(0, max(@row_count() - 1, 0))
  column = (@cursor().column + right).clamp(0, @sheet.fields().size - 1)
  @cursors[Int(@sheet)] = Cursor { row, column }
}
