// Lemmas for the claims in notation.stet.
part of notation

// `read` measures a row in characters, but looks its cells up by byte.
proof fn ascii_rows_have_a_byte_for_each_character(rows: [Text], width: Int) {
  claim every row in rows {
    if starts_with_ascii(row.bytes, width) { (row.char_count() == width) == (row.size == width) }
  } by {
    count_after_ascii(row.bytes, width)
  }
}

spec fn starts_with_ascii(bytes: [u8], width: Int) -> Bool {
  0 <= width <= bytes.size and every at in 0..width { bytes[at] < 128 }
}

proof fn count_after_ascii(bytes: [u8], width: Int) {
  decreases bytes.size
  require starts_with_ascii(bytes, width), bytes.is_boundary(width)
  claim if bytes.size == width { bytes.char_count() == width } else { bytes.char_count() > width }

  if bytes.size > 0 {
    count_after_ascii(bytes[..bytes.size - 1], min(width, bytes.size - 1))
  }
}

proof fn well_written_rows_are_ascii(rows: [Text], area: Rect, plan: Plan) {
  require is_well_written(rows, area, plan)
  claim every down, row in rows { starts_with_ascii(row.bytes, area.width) } by {
    prove every across in 0..area.width { row[across] < 128 } by {
      prove plan.wall.is_paintable(area.x + across, area.y + down) or row[across] == '#'
    }
  }
}

// No two colors have the same symbol, so the rows that were written of a raster are read as it.
pub proof fn rows_spell_one_raster(rows: [Text], written: Raster, plan: Plan) {
  require spells(rows, written, plan.palette), written.fits(plan.wall)
  claim is_well_written(rows, written.area, plan)
  claim every other: Raster {
    if other.area == written.area and other.fits(plan.wall) and spells(rows, other, plan.palette) {
      identical(other, written)
    }
  } by {
    palette.symbols_differ(plan.palette)
    raster.same_cells_make_the_same_raster(other, written)
  }
}
