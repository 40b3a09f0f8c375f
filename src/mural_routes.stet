// The routes for planning a mural and following its progress.
import error
import json { Json }
import server/http { Created, Reply, Request, Response, SignedIn }
import server/members { Members }
import server/verbs { Verbs }
import ./dealing { Status }
import ./geometry { Rect }
import ./mural { Mural, Plan, Title }
import ./palette { Palette }
import ./state { database }
import ./wall { Wall }

pub fn add_routes(edit router: http.Router<Text>) { router.write("POST /murals", create) }

// People are shown by name, or as null once they've deleted their account.
data PanelReply { number: Int, area: Rect, artist: Text?, status: Status }
PanelReply is Json { writes_null = true }

data MuralReply {
  id: Text,
  title: Text,
  organizer: Text?,
  wall: Wall,
  palette: Palette,
  wave: Int,
  panels: List<PanelReply>,
}

MuralReply is Json { writes_null = true }

fn describe(id: Str, mural: Mural, people: Members) -> MuralReply {
  Plan { title, organizer, wall, palette } = mural.plan
  panels = List.filled_by(mural.panels.size, number => {
    panel = mural.panels[number]
    artist = people.get(panel.artist)?.name
    PanelReply { number, area: wall.area_of(panel.slot), artist, status: panel.status }
  })

  MuralReply {
    id,
    title,
    organizer: people.get(organizer)?.name,
    wall,
    palette,
    wave: mural.wave,
    panels,
  }
}

fn member_id(people: Members, field: Str, name: Str) -> Text {
  error.check_field(field, people.by_name(name), "isn't a member's name").id
}

data NewMural is Json { title: Title, artists: List<Text>, wall: Wall, palette: Palette }

fn create(caller: SignedIn<Text>, request: Request, new: NewMural) -> Response {
  database.write(request, caller, (state, tx) => {
    artists = List.filled_by(new.artists.size, at => {
      member_id(tx.members, "artists[{at}]", new.artists[at])
    })

    plan = Plan { title: new.title, organizer: tx.user_id, wall: new.wall, palette: new.palette }
    mural = Mural(plan, artists)
    id = tx.new_id()
    state.murals.insert(id, mural)
    Created(describe(id, mural, tx.members)).respond()
  })
}
