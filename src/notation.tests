import ./samples

// Reads the second of two panels, whose middle cell is a window.
fn read_panel(rows: List<Text>) -> Raster {
  plan = samples.plan(2, 1, [Rect { x: 4, y: 1, width: 1, height: 1 }])
  read(rows, Rect { x: 3, y: 0, width: 3, height: 3 }, plan)
}

test "a drawing is read at its place on the wall, and written back the same" {
  drawing = read_panel(["r..", ".#.", "..b"])
  expect drawing.at(3, 0) == 1 and drawing.at(4, 0) == 0 and drawing.at(5, 2) == 2
  expect drawing.at(4, 1) is none and drawing.at(2, 0) is none
  expect write(drawing, samples.colors()) == ["r..", ".#.", "..b"]
}

test "a drawing has its panel's size" {
  rows = each("", "... .#.", "... .#. ... ...", "... .# ...", "... .#. ....", "... .#. .é")
  expect read_panel(rows.words().map(row => copy row)) fails e and e.code == "wrong_size"
}

test "a window can't be painted, even with the background" {
  expect read_panel(["...", each("...", ".r.", ".?."), "..."]) fails e
    and e.code == "paint_on_opening"
    and error.field_of(e) == "rows[1][1]"
}

test "every other cell needs a color from the palette" {
  expect read_panel([each("..#", "..R", ".. ", "..é"), ".#.", "..."]) fails e
    and e.code == "not_in_palette"
    and error.field_of(e) == "rows[0][2]"
}
