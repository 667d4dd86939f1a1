// Writes a mesh out as a table or a picture, one cell at a time.
import io
import ./cell { Cell }
import ./mesh { Levels, Mesh }

pub type Format = csv | svg

pub fn write(edit source: Mesh, format: Format, add: fn([u8]) fails io.Error) {
  match format {
    :csv => write_csv(edit source, add)
    :svg => write_svg(edit source, add)
  }
}

const csv_header = "x,y,side,level,quantity"

fn csv_row(cell: Cell, levels: Levels) -> Text {
  "{cell.x},{cell.y},{cell.side},{levels.level_of(cell)},{cell.quantity}"
}

fn write_csv(edit source: Mesh, add: fn([u8]) fails io.Error) {
  levels = source.summary.levels
  add("{csv_header}\n")
  source.each_cell(cell => add("{csv_row(cell, levels)}\n"))
}

pub fn csv_of_cell(cell: Cell, levels: Levels) -> Text { "{csv_header}\n{csv_row(cell, levels)}" }

// Draws the cells with the origin at the top left, shaded from the thinnest to the densest.
fn write_svg(edit source: Mesh, add: fn([u8]) fails io.Error) {
  var least = F64.infinity(), most = 0.0
  source.each_cell(cell => {
    least = min(least, density(cell))
    most = max(most, density(cell))
  })

  width = source.summary.levels.width()
  add(`<svg xmlns="http://www.w3.org/2000/svg" width="1024" height="1024"`)
  add(" viewBox=\"0 0 {width} {width}\">\n")
  add("<g stroke=\"#14213d\" stroke-opacity=\"0.5\" stroke-width=\"{F64(width) / 2048.0}\">\n")
  source.each_cell(cell => {
    fill = shade(if most > least { (density(cell) - least) / (most - least) } else { 0.0 })
    add("<rect x=\"{cell.x}\" y=\"{cell.y}\" width=\"{cell.side}\" height=\"{cell.side}\"")
    add(" fill=\"{fill}\"/>\n")
  })

  add("</g>\n</svg>\n")
}

fn density(cell: Cell) -> F64 { F64(cell.quantity) / F64(cell.side * cell.side) }

// Goes from pale yellow at 0, through orange, to deep red at 1.
fn shade(fraction: F64) -> Text {
  "hsl({(55.0 - 55.0 * fraction).round()},90%,{(95.0 - 50.0 * fraction).round()}%)"
}
