// Paints the largest wall on the built server, and then kills the server to see that the mural is
// really on the disk.
import ./helpers/murals { Easel, Rect, Unveiling, Wall }
import ./helpers/program

const panels_across = 32
const panel_length = 16
const windows = 100

fn largest_wall() -> Wall {
  Wall {
    columns: panels_across,
    rows: panels_across,
    panel_width: panel_length,
    panel_height: panel_length,
    strip_depth: 2,
    openings: List.filled_by(windows, at => Rect { x: 5 * at + 3, y: 8, width: 1, height: 1 }),
  }
}

// A checkerboard that's mirrored at each seam. Its two shapes span the wall, in the most runs.
fn checks(easel: Easel) -> List<Text> {
  List.filled_by(panel_length, down => {
    var row = ""
    for across, symbol in easel.rows[down].bytes {
      square = across + down + (easel.area.x + easel.area.y) / panel_length
      row.push(if symbol == '#' { symbol } else { "rb"[square % 2] })
    }

    row
  })
}

fn main() {
  var server = program.start()
  crew = murals.sign_up_crew()
  id = crew.plan(largest_wall())
  crew.draw_every_panel(id, checks)

  wall = crew.unveil(id)
  paintable = (panels_across * panel_length).pow(2) - windows
  if wall.paint.sum(paint => paint.cells) != paintable { panic("the paint doesn't add up") }
  if wall.shapes.size != 2 or wall.shapes.sum(shape => shape.cells) != paintable {
    panic("the two shapes weren't traced whole")
  }

  // This is the slowest picture, with the most panels and windows, and hardly a cell to merge.
  svg = murals.timed_picture(crew.ann, id)
  if svg.count(`width="1"`) + 2 * svg.count(`width="2"`) != paintable {
    panic("the picture doesn't cover the wall")
  }

  server = program.kill_and_restart(server)
  if crew.bo.get_json<Unveiling>("/murals/{id}/unveiling") != wall {
    panic("the mural has changed")
  }

  program.stop(server)
}
