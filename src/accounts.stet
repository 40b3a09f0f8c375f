// Signing up, logging in and leaving.
import error
import json { Json, RawJson }
import settings
import server/account
import server/http { Anyone, NoLimit, Request, Response, SignedIn }
import server/members { Members }
import server/verbs { Verbs }
import ./admission { Admission }
import ./refusal { Refusal }
import ./state { database, State }

pub fn add_routes(edit router: http.Router<Text>) {
  router.write("POST /logout", log_out)

  // These hash a password, so they get a longer time limit.
  router.with(members.slow, group => {
    group.write("POST /join", join)
    group.write("POST /login", log_in)
    group.write("DELETE /me", leave)
  })

  database.background(edit router, operator => {
    members.clean_up_removed(operator, database, State.remove_member)
  })
}

// `code` may be any JSON, since a server with no join code ignores it.
pub data NewMember is Json { name: Text, password: account.Password, code: RawJson? }

fn NewMember.code_text(self) -> Text? { json.try_decode<Text>(try @code?.text()) }

// server/members limits these two itself.
pub fn join(_: Anyone<NoLimit>, request: Request, new: NewMember) -> Response {
  claim before members.sign_up_and_log_in(_, _, _, _) {
    any settings.Given<Admission>.get() returned admission { admission.admits(new.code_text()) }
  }

  // This comes first, so that a stranger can't learn which names are taken.
  settings.Given<Admission>.get().permit_joining(new.code_text())

  // Nothing here confirms an address, so an organizer could never find a member by one.
  if new.name.has('@') { fail Refusal.name_is_address.error() }

  login = members.Login(new.name, new.password)
  members.sign_up_and_log_in(request, login, database, (_, member) => {
    http.json(201, json.object().put("id", member.id).finish())
  })
}

fn log_in(_: Anyone<NoLimit>, request: Request) -> Response {
  members.log_in_by_name(request, database)
}

fn log_out(caller: SignedIn<Text>, request: Request) -> Response {
  members.log_out(request, caller, database)
}

// Ten minutes after logging in, a member has to send their password to do this.
fn leave(caller: SignedIn<Text>, request: Request) -> Response {
  password = account.password_if_sent(request)
  members.delete_account(request, caller, password, database, password_grace: 600s)
}

// Finds the member who is named in this field of a request.
pub fn member_id(people: Members, field: Str, name: Str) -> Text {
  error.check_field(field, people.by_name(name), "isn't a member's name").id
}
