// Pictures as clients send and get them: a text for each row, with a symbol for each cell.
import error
import ./geometry { Rect }
import ./mural { Plan }
import ./palette { Color, Palette }
import ./picture { Picture }
import ./refusal { Refusal }

const opening: u8 = '#'

pub fn write(picture: Picture, palette: Palette) -> List<Text> {
  picture.rows.map(row => {
    var text = ""
    for cell in row {
      text.push(if cell is some(color) { palette[color].symbol[0] } else { opening })
    }

    text
  })
}

pub fn read(rows: [Text], area: Rect, plan: Plan) -> Picture {
  claim if succeeds { result.area == area and result.fits(plan.wall) }

  if rows.size != area.height or rows.any(row => row.char_count() != area.width) {
    fail error.with_field(Refusal.wrong_size.error(), "rows")
  }

  faulty = area.first_cell_where((x, y) => not suits_cell(rows[y - area.y][x - area.x], x, y, plan))
  if faulty is some((x, y)) {
    refusal: Refusal = if plan.wall.is_paintable(x, y) {
      :not_in_palette
    } else {
      :paint_on_opening
    }

    fail refusal.at_cell(x - area.x, y - area.y)
  }

  Picture.of(area, (x, y) => color_of(rows[y - area.y][x - area.x], plan.palette))
}

fn suits_cell(symbol: u8, x: Int, y: Int, plan: Plan) -> Bool {
  if plan.wall.is_paintable(x, y) {
    color_of(symbol, plan.palette) is not none
  } else {
    symbol == opening
  }
}

fn color_of(symbol: u8, palette: Palette) -> Color? {
  if symbol == opening { return none }
  u8(try palette.find_where(paint => paint.symbol[0] == symbol))
}
