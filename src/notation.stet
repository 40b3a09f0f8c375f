// Rasters as clients send and get them: a text for each row, with a symbol for each cell.
part proofs/notation

import error
import ./geometry { Rect }
import ./mural { Plan }
import ./palette { Color, Paint, Palette }
import ./raster { Raster }
import ./refusal { Refusal }

const opening: u8 = '#'

// The rows have the symbol of each of the raster's cells, and nothing else.
pub spec fn spells(rows: [Text], raster: Raster, palette: [Paint]) -> Bool {
  area = raster.area
  are_as_large_as(rows, area) and every x: Int, y: Int {
    if area.has(x, y) {
      stands_for(rows[y - area.y][x - area.x], raster.at(x, y), palette)
    }
  }
}

spec fn are_as_large_as(rows: [Text], area: Rect) -> Bool {
  rows.size == area.height and every row in rows { row.size == area.width }
}

pub spec fn stands_for(symbol: u8, cell: Color?, palette: [Paint]) -> Bool {
  match cell {
    some(color) => color < palette.size and palette[color].symbol[0] == symbol
    none => symbol == '#'
  }
}

pub fn write(raster: Raster, palette: Palette) -> List<Text> {
  claim spells(result, raster, palette)

  raster.rows.map(row => write_row(row, palette))
}

fn write_row(row: [Color?], palette: Palette) -> Text {
  claim result.size == row.size
  claim every across, cell in row { stands_for(result[across], cell, palette) }

  var text = ""
  for cell in row {
    text.push(if cell is some(color) { palette[color].symbol[0] } else { opening })
  }

  text
}

// There's a symbol from the palette for each paintable cell of the area, and a # for each other.
pub spec fn is_well_written(rows: [Text], area: Rect, plan: Plan) -> Bool {
  are_as_large_as(rows, area) and every x: Int, y: Int {
    if area.has(x, y) {
      symbol = rows[y - area.y][x - area.x]
      if plan.wall.is_paintable(x, y) {
        any paint in plan.palette { paint.symbol[0] == symbol }
      } else {
        symbol == '#'
      }
    }
  }
}

pub fn read(rows: [Text], area: Rect, plan: Plan) -> Raster {
  claim if succeeds { result.area == area and result.fits(plan.wall) }
  claim if succeeds {
    spells(rows, result, plan.palette) and result.keeps_to(plan.palette)
  }

  claim succeeds == is_well_written(rows, area, plan)

  proof ascii_rows_have_a_byte_for_each_character(rows, area.width)
  proof if is_well_written(rows, area, plan) { well_written_rows_are_ascii(rows, area, plan) }

  if rows.size != area.height or rows.any(row => row.char_count() != area.width) {
    fail error.with_field(Refusal.wrong_size.error(), "rows")
  }

  faulty = area.first_cell_where((x, y) => not suits_cell(rows[y - area.y][x - area.x], x, y, plan))
  if faulty is some((x, y)) {
    refusal: Refusal = if plan.wall.is_paintable(x, y) {
      :not_in_palette
    } else {
      :paint_on_opening
    }

    fail refusal.at_cell(x - area.x, y - area.y)
  }

  prove every down, row in rows { starts_with_ascii(row.bytes, area.width) } by {
    prove every across in 0..area.width {
      across < row.size and suits_cell(row[across], area.x + across, area.y + down, plan)
    }
  }

  Raster.of(area, (x, y) => color_of(rows[y - area.y][x - area.x], plan.palette))
}

fn suits_cell(symbol: u8, x: Int, y: Int, plan: Plan) -> Bool {
  if plan.wall.is_paintable(x, y) {
    color_of(symbol, plan.palette) is not none
  } else {
    symbol == opening
  }
}

fn color_of(symbol: u8, palette: Palette) -> Color? {
  claim (result is not none) == any paint in palette { paint.symbol[0] == symbol }
  claim if result is some(color) {
    color < palette.size and palette[color].symbol[0] == symbol and symbol < 128
  }

  if symbol == opening { return none }
  u8(try palette.find_where(paint => paint.symbol[0] == symbol))
}
