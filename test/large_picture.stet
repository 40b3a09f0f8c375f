// Gets the largest wall's picture from the built server, while another mural is being drawn.
import exec
import json { Json }
import tasks
import web
import ./helpers/program

data Paint is Json { symbol: Text, name: Text, hex: Text }
data Panel { number: Int, artist: Text, status: Text }
data Mural is Json { id: Text, panels: List<Panel> }

type Artists = Map<Text, web.Client>

// Ann plans a wall with this many panels each way, which have sides of this length.
fn plan(artists: Artists, panels: Int, length: Int) -> Text {
  wall = json.object()
    .put("columns", panels)
    .put("rows", panels)
    .put("panel_width", length)
    .put("panel_height", length)
  palette: List<Paint> = [
    Paint { symbol: ".", name: "plaster", hex: "#f4efe6" },
    Paint { symbol: "b", name: "blue", hex: "#00798c" },
  ]

  body = json.object()
    .put("title", "Stripes")
    .put("artists", artists.keys())
    .object("wall", wall)
    .put("palette", palette)
    .finish()
  artists["ann"].post_json<Mural>("/murals", body).id
}

// Draws each open panel with this as its every row, and returns false if there were none.
fn draw_wave(artists: Artists, id: Str, row: Str) -> Bool {
  panels = artists["ann"].get_json<Mural>("/murals/{id}").panels
  open = panels.filter(panel => panel.status == "open")
  drawing = json.object().put("rows", List.filled(row.size, copy row)).finish()
  for panel in open {
    request = web.Request { method: "PUT", body: :json(drawing) }
    _ = artists[panel.artist].request("/murals/{id}/panels/{panel.number}", request)
  }

  not open.is_empty()
}

fn timed_picture(member: web.Client, id: Str) -> Text {
  began = Clock.monotonic()
  reply = member.request("/murals/{id}/picture", web.Request { max_body: 20_000_000 })
  if Clock.monotonic() - began > 2s { panic("the picture took over two seconds") }
  reply.body.utf8() else panic("the picture isn't text")
}

fn main() {
  server = program.start()
  var artists = Artists()
  for name in ["ann", "bo"] { artists[name] = program.sign_up(name) }

  stripes = plan(artists, 8, 64)
  while draw_wave(artists, stripes, ".b".repeat(31) + "..") {}

  // Bo sees his own 32 panels, and the strips along the 56 seams between one row and the next.
  // Those along the other seams have no blue.
  if timed_picture(artists["bo"], stripes).count("#00798c") != (32 * 64 + 56) * 31 {
    panic("the picture doesn't show just what its caller may see")
  }

  _ = artists["ann"].post("/murals/{stripes}/unveiling", :empty)
  other = plan(artists, 2, 3)
  (picture, _) = tasks.all(
    () => timed_picture(artists["bo"], stripes),
    () => {
      while draw_wave(artists, other, "...") {}
    },
  )
  if not picture.contains(`viewBox="0 0 512 512"`)
      or picture.count("<rect ") != 254_464
      or picture.count("#00798c") != 126_976 {
    panic("the picture is wrong")
  }

  _ = exec.stop(server, :term, 10s)
}
