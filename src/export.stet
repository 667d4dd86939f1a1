// Writes a mesh out for other programs, one cell at a time.
import io
import ./cell { Cell }
import ./mesh { Levels, Mesh }

const csv_header = "x,y,side,level,quantity"

fn csv_row(cell: Cell, levels: Levels) -> Text {
  "{cell.x},{cell.y},{cell.side},{levels.level_of(cell)},{cell.quantity}"
}

pub fn write_csv(edit source: Mesh, add: fn([u8]) fails io.Error) {
  levels = source.summary.levels
  add("{csv_header}\n")
  source.each_cell(cell => add("{csv_row(cell, levels)}\n"))
}

pub fn csv_of_cell(cell: Cell, levels: Levels) -> Text { "{csv_header}\n{csv_row(cell, levels)}" }
