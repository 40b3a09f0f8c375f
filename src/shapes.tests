import random
import ./samples { drawn }

// Traces a wall of 3 by 3 panels, which Ann and Bo share as a checkerboard.
fn shapes_in(rows: [Str]) -> List<Shape> {
  mural = Mural(samples.plan(rows[0].size / 3, rows.size / 3), ["ann", "bo"])
  spanning(drawn(0, 0, rows), mural)
}

test "a shape is traced across a seam and along a diagonal, but one artist's own isn't listed" {
  runs: List<Run> = [
    Run { x: 5, y: 0, length: 1 },
    Run { x: 1, y: 1, length: 4 },
    Run { x: 0, y: 2, length: 1 },
  ]

  expect shapes_in(["bb...r", ".rrrr.", "r....b"])
    == [Shape { color: 1, cells: 6, panels: [0, 1], artists: ["ann", "bo"], runs }]
}

test "the background is no shape, and a window cuts one in two" {
  expect shapes_in(["......", "rrr#rr", "......"]).is_empty()
}

test "a shape doesn't wrap from the end of a row to the start of the next" {
  expect shapes_in([".....r", "r.....", "......"]).is_empty()
}

test "a shape in two panels by the same artist isn't listed" {
  expect shapes_in(["......", "......", "..r...", "...r..", "......", "......"]).is_empty()
}

test "the largest shape comes first, and ties are in reading order" {
  expect shapes_in(["..rr..", ".bbbb.", "..rr.."]).map(shape => shape.runs[0].y) == [1, 0, 2]
}

// A slow model of a wall of 6 by 6 cells, numbered in reading order. Each cell takes the lowest
// label of any cell that it touches, until none changes.
fn model_shapes(cells: [Color?], artists: [Text]) -> List<List<Int>> {
  all = List.filled_by(36, at => Int(at))
  var labels = copy all, has_changed = true
  while has_changed {
    has_changed = false
    for a in all {
      for b in all {
        touch = (a % 6 - b % 6).abs() <= 1 and (a / 6 - b / 6).abs() <= 1
        if touch and cells[a] == cells[b] and labels[b] < labels[a] {
          labels[a] = labels[b]
          has_changed = true
        }
      }
    }
  }

  painted = all.filter(at => cells[at] is some(color) and color != 0)
  painted.group_by(at => labels[at]).values().filter(group => {
    Set.of(group.map(at => artists[at / 18 * 2 + at % 6 / 3])).size > 1
  })
}

test "tracing matches a slow model" (seed: u64) {
  var rng = random.new(seed)
  choices: [Color?; 4] = [none, 0, 1, 2]
  cells = List.filled_by(36, _ => choices[rng.below(4)])
  mural = Mural(samples.plan(2, 2), ["ann", "bo", "cy"])
  design = Picture.of(mural.plan.wall.area(), (x, y) => cells[y * 6 + x])

  traced = spanning(design, mural).map(shape => {
    shape.runs.flat_map(run => List.filled_by(run.length, step => run.y * 6 + run.x + step))
  })

  expect traced.sorted() == model_shapes(cells, mural.panels.map(panel => panel.artist))
}
