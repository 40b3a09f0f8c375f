fn three_panels(openings: List<Rect>) -> Wall {
  Wall { columns: 3, rows: 1, panel_width: 4, panel_height: 3, openings }
}

test "a cell under two openings is only taken away once" {
  wall = three_panels([
    Rect { x: 0, y: 0, width: 2, height: 2 },
    Rect { x: 1, y: 1, width: 2, height: 2 },
  ])

  expect wall.paintable_cells(wall.area()) == 36 - 7
}

test "a slot is left out only if openings cover all of it" {
  door = Rect { x: 4, y: 0, width: 3, height: 3 }
  window = Rect { x: 7, y: 0, width: 2, height: 3 }
  expect three_panels([door]).paintable_slots().map(slot => slot.column) == [0, 1, 2]
  expect three_panels([door, window]).paintable_slots().map(slot => slot.column) == [0, 2]
}

fn is_accepted(panels: Int, length: Int, more: Str = "") -> Bool {
  sizes =
    "\"columns\":{panels},\"rows\":{panels},\"panel_width\":{length},\"panel_height\":{length}"
  json.try_decode<Wall>("\{{sizes}{more}}") is not none
}

test "a wall has at most 512 by 512 cells" {
  expect is_accepted(8, 64) and is_accepted(32, 16)
  expect not is_accepted(9, 57)
}

test "the strips leave the middle of a panel hidden" {
  expect is_accepted(2, 5, `,"strip_depth":2`)
  expect not is_accepted(2, 4, `,"strip_depth":2`)
}

test "an opening lies within the wall" {
  expect is_accepted(2, 3, `,"openings":[{"x":4,"y":4,"width":2,"height":2}]`)
  expect not is_accepted(2, 3, `,"openings":[{"x":4,"y":4,"width":3,"height":2}]`)
  expect not is_accepted(2, 3, `,"openings":[{"x":4,"y":4,"width":2,"height":3}]`)
  expect not is_accepted(2, 3, `,"openings":[{"x":-1,"y":4,"width":2,"height":2}]`)
}
