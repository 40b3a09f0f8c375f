// The routes for planning a mural and following its progress.
import json { Json }
import server/http { Created, Reply, Request, Response, SignedIn }
import server/verbs { Verbs }
import ./mural { Mural, Title }
import ./state { database }

pub fn add_routes(edit router: http.Router<Text>) { router.write("POST /murals", create) }

data NewMural is Json { title: Title }
data MuralReply is Json { id: Text, title: Text }

fn create(caller: SignedIn<Text>, request: Request, new: NewMural) -> Response {
  database.write(request, caller, (state, tx) => {
    id = tx.new_id()
    state.murals.insert(id, Mural { title: new.title, organizer: tx.user_id })
    Created(MuralReply { id, title: new.title }).respond()
  })
}
