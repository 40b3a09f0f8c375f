// Paints the largest wall on the built server, and then kills the server to see that the mural is
// really on the disk.
import exec
import json { Json }
import unix
import web
import ./helpers/program

const panels_across = 32
const panel_length = 16
const windows = 100

data Rect is Json { x: Int, y: Int, width: Int, height: Int }
data Paint is Json { symbol: Text, name: Text, hex: Text }
data Panel { number: Int, artist: Text, status: Text }
data Mural is Json { id: Text, panels: List<Panel> }
data Easel is Json { area: Rect, rows: List<Text> }
data Count { cells: Int }
data Unveiling is Json { rows: List<Text>, shapes: List<Count>, paint: List<Count> }

fn plan() -> Text {
  openings = List.filled_by(windows, at => Rect { x: 5 * at + 3, y: 8, width: 1, height: 1 })
  wall = json.object()
    .put("columns", panels_across)
    .put("rows", panels_across)
    .put("panel_width", panel_length)
    .put("panel_height", panel_length)
    .put("strip_depth", 2)
    .put("openings", openings)

  palette: List<Paint> = [
    Paint { symbol: ".", name: "white", hex: "#ffffff" },
    Paint { symbol: "r", name: "red", hex: "#ff0000" },
    Paint { symbol: "b", name: "blue", hex: "#0000ff" },
  ]

  artists: List<Text> = ["ann", "bo"]
  json.object()
    .put("title", "Checks")
    .put("artists", artists)
    .object("wall", wall)
    .put("palette", palette)
    .finish()
}

// A checkerboard that's mirrored at each seam. Its two shapes span the wall, in the most runs.
fn checks(easel: Easel) -> List<Text> {
  List.filled_by(panel_length, down => {
    var row = ""
    for across, symbol in easel.rows[down].bytes {
      square = across + down + (easel.area.x + easel.area.y) / panel_length
      row.push(if symbol == '#' { symbol } else { "rb"[square % 2] })
    }

    row
  })
}

fn main() {
  var server = program.start(), artists = Map<Text, web.Client>()
  for name in ["ann", "bo"] { artists[name] = program.sign_up(name) }

  organizer = artists["ann"]
  var mural = organizer.post_json<Mural>("/murals", plan())
  while mural.panels.any(panel => panel.status == "open") {
    for panel in mural.panels.filter(panel => panel.status == "open") {
      path: Url = "/murals/{mural.id}/panels/{panel.number}"
      artist = artists[panel.artist]
      drawing = json.object().put("rows", checks(artist.get_json<Easel>(path))).finish()
      _ = artist.request(path, web.Request { method: "PUT", body: :json(drawing) })
    }

    mural = organizer.get_json<Mural>("/murals/{mural.id}")
  }

  unveiling: Url = "/murals/{mural.id}/unveiling"
  wall = organizer.post(unveiling, :empty).parse_json<Unveiling>()
  paintable = (panels_across * panel_length).pow(2) - windows
  if wall.paint.sum(paint => paint.cells) != paintable { panic("the paint doesn't add up") }
  if wall.shapes.size != 2 or wall.shapes.sum(shape => shape.cells) != paintable {
    panic("the two shapes weren't traced whole")
  }

  // This is the slowest picture, with the most panels and windows, and hardly a cell to merge.
  began = Clock.monotonic()
  picture = organizer.request("/murals/{mural.id}/picture", web.Request { max_body: 20_000_000 })
  if Clock.monotonic() - began > 2s { panic("the picture took over two seconds") }
  svg = picture.body.utf8_lossy()
  if svg.count(`width="1"`) + 2 * svg.count(`width="2"`) != paintable {
    panic("the picture doesn't cover the wall")
  }

  _ = exec.stop(server, :kill, 0s)
  server = program.start()
  if artists["bo"].get_json<Unveiling>(unveiling) != wall { panic("the mural has changed") }

  // On Windows, :term is a kill.
  stopped = exec.stop(server, :term, 10s)
  if stopped is not :exited(0) and Process.system() is not :windows {
    panic("the server didn't stop cleanly")
  }
}
