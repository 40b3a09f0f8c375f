// Steps for planning and painting a mural on the built server. The types are a client's own, so
// that the scripts notice if a request or a reply changes.
import json { Json }
import web
import ./program

pub data Rect is Json { x: Int, y: Int, width: Int, height: Int }

// A field that's none is left out of the plan.
pub data Wall is Json {
  columns: Int,
  rows: Int,
  panel_width: Int,
  panel_height: Int,
  strip_depth: Int? = none,
  openings: List<Rect>? = none,
}

pub data Paint { symbol: Text, name: Text, hex: Text }
pub data Panel { number: Int, artist: Text, status: Text }
pub data Mural is Json { id: Text, title: Text, palette: List<Paint>, panels: List<Panel> }
pub data Strip { side: Text, area: Rect, rows: List<Text> }
pub data Easel is Json { area: Rect, rows: List<Text>, strips: List<Strip> }
pub data Count { cells: Int }

pub data Unveiling is Json {
  title: Text,
  rows: List<Text>,
  shapes: List<Count>,
  paintable_cells: Int,
  paint: List<Count>,
}

data Plan is Json { title: Text, artists: List<Text>, wall: Wall, palette: List<Paint> }
data Summary { id: Text }
data Murals is Json { murals: List<Summary> }

// Both are artists, and Ann is the organizer of any mural that they plan.
pub data Crew { ann: web.Client, bo: web.Client }

pub fn sign_up_crew() -> Crew {
  Crew { ann: program.sign_up("ann"), bo: program.sign_up("bo") }
}

pub fn log_in_crew() -> Crew {
  Crew { ann: program.log_in("ann"), bo: program.log_in("bo") }
}

// Returns the new mural's id.
pub fn Crew.plan(self, take wall: Wall) -> Text {
  palette: List<Paint> = [
    Paint { symbol: ".", name: "plaster", hex: "#f4efe6" },
    Paint { symbol: "b", name: "blue", hex: "#00798c" },
    Paint { symbol: "r", name: "red", hex: "#d1495b" },
  ]

  plan = Plan { title: "River", artists: ["ann", "bo"], wall, palette }
  @ann.post_json<Mural>("/murals", json.encode(plan)).id
}

pub fn Crew.first_mural_id(self) -> Text { @bo.get_json<Murals>("/murals").murals[0].id }

// Draws wave after wave, until the wall is finished.
pub fn Crew.draw_every_panel(self, id: Str, rows_for: fn(Easel) -> List<Text>) {
  loop {
    open = @ann.get_json<Mural>("/murals/{id}").panels.filter(panel => panel.status == "open")
    if open.is_empty() { return }

    for panel in open {
      artist = if panel.artist == "ann" { @ann } else { @bo }
      path: Url = "/murals/{id}/panels/{panel.number}"
      drawing = json.object().put("rows", rows_for(artist.get_json<Easel>(path))).finish()
      _ = artist.request(path, put(drawing))
    }
  }
}

// Ann unveils the wall.
pub fn Crew.unveil(self, id: Str) -> Unveiling {
  @ann.post("/murals/{id}/unveiling", :empty).parse_json<Unveiling>()
}

pub fn put(body: Str) -> web.Request { web.Request { method: "PUT", body: :json(body) } }

// The wall's picture, which has to come in two seconds.
pub fn timed_picture(member: web.Client, id: Str) -> Text {
  began = Clock.monotonic()
  reply = member.request("/murals/{id}/picture", web.Request { max_body: 20_000_000 })
  if Clock.monotonic() - began > 2s { panic("the picture took over two seconds") }
  reply.body.utf8() else panic("the picture isn't text")
}
