import ./samples { drawn }

// These tests draw the middle panel of nine, whose top left cell is at 3, 3.

test "a line is continued straight across, on each side" {
  strips = [
    drawn(3, 2, [".r."]),
    drawn(6, 3, [".", "b", "."]),
    drawn(3, 6, [".b."]),
    drawn(2, 3, [".", "r", "."]),
  ]

  expect first_break(drawn(3, 3, [".r.", "r.b", ".b."]), strips) is none
  expect first_break(drawn(3, 3, ["r.r", "r.b", ".b."]), strips) == (4, 3)
  expect first_break(drawn(3, 3, [".r.", "r.r", ".b."]), strips) == (5, 4)
  expect first_break(drawn(3, 3, [".r.", "r.b", "..."]), strips) == (4, 5)
  expect first_break(drawn(3, 3, [".r.", "..b", ".b."]), strips) == (3, 4)
}

test "the background, and a line that stops short of the edge, ask for nothing" {
  expect first_break(drawn(3, 3, ["b.b", "...", "..."]), [drawn(3, 1, ["rrr", "..."])]) is none
}

test "either of two lines that meet at a corner may have it" {
  strips = [drawn(3, 2, ["r.."]), drawn(2, 3, ["b", ".", "."])]
  expect first_break(drawn(3, 3, [each("r..", "b.."), "...", "..."]), strips) is none
  expect first_break(drawn(3, 3, ["...", "...", "..."]), strips) == (3, 3)
}

test "a line ends at a window" {
  wall = samples.plan(3, 3, [Rect { x: 4, y: 3, width: 1, height: 2 }]).wall
  strips = [drawn(3, 2, ["rrb"])]
  start = sketch(wall, Rect { x: 3, y: 3, width: 3, height: 3 }, strips)
  expect start == drawn(3, 3, ["r#b", ".#.", "..."])
  expect first_break(start, strips) is none
}
