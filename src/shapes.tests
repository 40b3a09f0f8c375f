import random
import ./geometry { Rect }
import ./samples { drawn }

// Traces a wall of 3 by 3 panels, which Ann and Bo share as a checkerboard.
fn shapes_in(rows: [Str]) -> List<Shape> {
  mural = samples.mural_of(samples.plan(rows[0].size / 3, rows.size / 3), ["ann", "bo"])
  spanning(drawn(0, 0, rows), mural)
}

test "a shape is traced across a seam and along a diagonal, but one artist's own isn't listed" {
  runs: List<Run> = [
    Run { x: 5, y: 0, length: 1 },
    Run { x: 1, y: 1, length: 4 },
    Run { x: 0, y: 2, length: 1 },
  ]

  expect shapes_in(["bb...r", ".rrrr.", "r....b"])
    == [Shape { color: 1, cells: 6, panels: [0, 1], artists: ["ann", "bo"], runs }]
}

test "the background is no shape, and a window cuts one in two" {
  expect shapes_in(["......", "rrr#rr", "......"]).is_empty()
}

test "a shape doesn't wrap from the end of a row to the start of the next" {
  expect shapes_in([".....r", "r.....", "......"]).is_empty()
}

test "a shape in two panels by the same artist isn't listed" {
  expect shapes_in(["......", "......", "..r...", "...r..", "......", "......"]).is_empty()
}

test "the largest shape comes first, and ties are in reading order" {
  expect shapes_in(["..rr..", ".bbbb.", "..rr.."]).map(shape => shape.runs[0].y) == [1, 0, 2]
}

test "a shape passes a window at a corner, and lists panels by their numbers" {
  plan = samples.plan(3, 2, [Rect { x: 0, y: 0, width: 3, height: 3 }])
  design =
    drawn(0, 0, ["###......", "###......", "###b.....", "..b......", ".........", "........."])
  runs: List<Run> = [Run { x: 3, y: 2, length: 1 }, Run { x: 2, y: 3, length: 1 }]
  expect spanning(design, samples.mural_of(plan, ["ann", "bo", "cy"]))
    == [Shape { color: 2, cells: 2, panels: [0, 2], artists: ["ann", "cy"], runs }]
}

data Cell { y: Int, x: Int, color: Color }

// A slow model. The painted cells are numbered in reading order, and each takes the lowest number
// of any cell of its color that it touches, until none changes.
fn model_shapes(cells: [Cell], mural: Mural) -> List<Shape> {
  all = List.filled_by(cells.size, at => Int(at))
  touching = cells.map(a => all.filter(at => {
    b = cells[at]
    a.color == b.color and (a.x - b.x).abs() <= 1 and (a.y - b.y).abs() <= 1
  }))

  var labels = copy all
  loop {
    lower =
      touching.map(others => others.map(at => labels[at]).min() else panic("it touches itself"))
    if lower == labels { break }
    labels = lower
  }

  groups = all.group_by(at => labels[at]).values().sorted_by(group => (-group.size, group[0]))
  shapes = groups.map(group => model_shape(group.map(at => cells[at]), mural))
  shapes.filter(shape => shape.artists.size > 1)
}

fn model_shape(cells: [Cell], mural: Mural) -> Shape {
  var panels = List<Int>(), artists = List<Text>()
  for number, panel in mural.panels {
    area = mural.plan.wall.area_of(panel.slot)
    if cells.any(cell => area.has(cell.x, cell.y)) {
      panels.push(number)
      artists.push_unique(panel.artist)
    }
  }

  runs = cells.filter(cell => not cells.has(Cell { ..cell, x: cell.x - 1 })).map(start => {
    var length = 1
    while cells.has(Cell { ..start, x: start.x + length }) { length += 1 }
    Run { x: start.x, y: start.y, length }
  })

  Shape { color: cells[0].color, cells: cells.size, panels, artists, runs }
}

test "tracing matches a slow model, in every detail and in order" (seed: u64) {
  var rng = random.new(seed)
  mural = samples.random_mural(edit rng) else return
  wall = mural.plan.wall
  area = wall.area()

  // With fewer kinds of cell, the shapes are larger.
  choices: [Color?; 4] = [0, 1, 2, none]
  kinds = 2 + rng.below(3)
  chosen = List.filled_by(area.width * area.height, _ => choices[rng.below(kinds)])
  design = Raster.of(area, (x, y) => {
    if wall.is_paintable(x, y) { chosen[y * area.width + x] } else { none }
  })

  var cells = List<Cell>()
  for y, row in design.rows {
    for x, cell in row {
      if cell is some(color) and color != 0 { cells.push(Cell { y, x, color }) }
    }
  }

  expect spanning(design, mural) == model_shapes(cells, mural)
}
