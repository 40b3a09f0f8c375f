// Lemmas for the claims in drawings.stet.
part of drawings

// Along a panel's edges, its strips have just the colors that the saved drawings have.
proof fn strips_have_the_saved_colors(
  drawings: Drawings,
  own: OwnPanel,
  strips: [Strip],
  x: Int,
  y: Int,
  color: Color,
) {
  require drawings.agree_with(own.mural_id, own.mural), drawings.are_the_strips(strips, own)
  require is_along_edge(x, y, own.area(), own.mural.plan.wall.strip_depth)
  claim drawings.has_color(own, x, y, color)
    == any picture in pictures_of(strips) { picture.at(x, y) == color }
}

proof fn strips_have_the_saved_lines(drawings: Drawings, own: OwnPanel, strips: [Strip]) {
  require drawings.agree_with(own.mural_id, own.mural), drawings.are_the_strips(strips, own)
  claim every x: Int, y: Int, line: Color {
    if own.area().has(x, y) {
      drawings.line_reaches(own, x, y, line) == lines.reaches(pictures_of(strips), x, y, line)
    }
  } by {
    strips_have_the_saved_colors(drawings, own, strips, x, y - 1, line)
    strips_have_the_saved_colors(drawings, own, strips, x + 1, y, line)
    strips_have_the_saved_colors(drawings, own, strips, x, y + 1, line)
    strips_have_the_saved_colors(drawings, own, strips, x - 1, y, line)
  }
}

// Two lines can only reach the same cell of a panel if it's a corner.
proof fn lines_meet_at_corners(drawings: Drawings, own: OwnPanel) {
  require drawings.agree_with(own.mural_id, own.mural)
  claim every x: Int, y: Int, first: Color, second: Color {
    if own.area().has(x, y)
        and drawings.line_reaches(own, x, y, first)
        and drawings.line_reaches(own, x, y, second) {
      first == second or is_corner(x, y, own.area())
    }
  } by {
    prove every a: Int, b: Int, color: Color {
      if own.area().has(a, b) { not drawings.has_color(own, a, b, color) }
    }

    prove every a: Int, b: Int {
      if drawings.has_color(own, a, b, first) and drawings.has_color(own, a, b, second) {
        first == second
      }
    }
  }
}
