// The routes for planning a mural and following its progress.
import json { Json }
import server/http { Created, Reply, Request, Response, SignedIn }
import server/members { Members }
import server/verbs { Verbs }
import ./access
import ./dealing { Status }
import ./geometry { Rect }
import ./mural { Mural, Plan, Title }
import ./palette { Palette }
import ./planning
import ./state { database }
import ./wall { Wall }

pub fn add_routes(edit router: http.Router<Text>) {
  router.write("POST /murals", create)
  router.read("GET /murals", list)
  router.read("GET /murals/:id", show)
  router.write("DELETE /murals/:id", delete)
}

// People are shown by name, or as null once they've deleted their account.
data PanelReply { number: Int, area: Rect, artist: Text?, status: Status }
PanelReply is Json { writes_null = true }

data MuralReply {
  id: Text,
  title: Text,
  organizer: Text?,
  wall: Wall,
  palette: Palette,
  wave: Int,
  is_unveiled: Bool,
  panels: List<PanelReply>,
}

MuralReply is Json { writes_null = true }

fn describe(id: Str, mural: Mural, people: Members) -> MuralReply {
  Plan { title, organizer, wall, palette } = mural.plan
  panels = List.filled_by(mural.panels.size, number => {
    panel = mural.panels[number]
    artist = people.get(panel.artist)?.name
    PanelReply { number, area: wall.area_of(panel.slot), artist, status: panel.status }
  })

  MuralReply {
    id,
    title,
    organizer: people.get(organizer)?.name,
    wall,
    palette,
    wave: mural.wave,
    is_unveiled: mural.is_unveiled,
    panels,
  }
}

data NewMural is Json { title: Title, artists: List<Text>, wall: Wall, palette: Palette }

fn create(caller: SignedIn<Text>, request: Request, new: NewMural) -> Created<MuralReply> {
  response = database.write(request, caller, (state, tx) => {
    plan = Plan { title: new.title, organizer: tx.user_id, wall: new.wall, palette: new.palette }
    mural = planning.new_mural(plan, new.artists, tx.members, state)
    id = tx.new_id()
    state.murals.insert(id, mural)
    receipt_for(id)
  })

  id = id_on_receipt(response) else panic("the write's response isn't a receipt")
  Created(describe(id, access.visit(database.state(), caller.id, id).mural, database.members()))
}

// A plan that's repeated with the same idempotency key gets the first write's response, which is
// stored for a day, even if the mural is deleted. So that response is a receipt with just the
// mural's id, and `create` then describes the mural as it is now.
data Receipt is Json { id: Text }

fn receipt_for(id: Str) -> Response { Created(Receipt { id }).respond() }

fn id_on_receipt(response: Response) -> Text? {
  json.try_decode<Receipt>(try response.bytes()?.utf8())?.id
}

type PageSize = Int where 1 <= it <= 200
data Wanted is http.Query { from: Text = "", limit: PageSize = 50 }

data Summary { id: Text, title: Text, your_open_panels: List<Int> }
data ListReply { murals: List<Summary>, next: Text? }
ListReply is Json { writes_null = true }

fn list(caller: SignedIn<Text>, request: Request, wanted: Wanted) -> ListReply {
  database.read(request, state => {
    murals = state.murals.all_with_key(it => it.crew, caller.id)
    page = murals.page(wanted.from, wanted.limit, (id, mural) => {
      Summary { id, title: mural.plan.title, your_open_panels: mural.open_panels_of(caller.id) }
    })

    ListReply { murals: page.items, next: page.next }
  })
}

fn show(caller: SignedIn<Text>, request: Request, id: Str) -> MuralReply {
  mural = database.read(request, state => access.visit(state, caller.id, id).mural)
  describe(id, mural, database.members())
}

pub fn delete(caller: SignedIn<Text>, request: Request, id: Str) -> Response {
  database.write(request, caller, (state, tx) => {
    access.visit(state, tx.user_id, id).permit_deleting(tx.members)
    state.remove_mural(id)
    http.empty(204)
  })
}
