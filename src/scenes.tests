// Steps for the tests that run the real server on a simulated network, disk and clock.
import json
import server/scenarios { Reply, TestClient, anonymous, as_user, stored_rows }
import ./main
import ./mural { Plan }
import ./supplies { Supplies }

pub fn with_server(scene: fn()) { scenarios.run(main.main, scene) }

pub fn sign_up(name: Str) -> TestClient { enter("/join", name) }
pub fn log_in(name: Str) -> TestClient { enter("/login", name) }

fn enter(path: Str, name: Str) -> TestClient {
  login = json.object().put("name", name).put("password", "{name} password").finish()
  as_user(name).with_login(anonymous().post(path, login))
}

pub fn with_key(member: TestClient, key: Str) -> TestClient {
  member.with_header("idempotency-key", key)
}

pub fn plan_json(plan: Plan, artists: List<Text>) -> Text {
  json.object()
    .put("title", plan.title)
    .put("artists", artists)
    .put("wall", plan.wall)
    .put("palette", plan.palette)
    .finish()
}

// Returns the new mural's path.
pub fn plan_mural(organizer: TestClient, plan: Plan, artists: List<Text>) -> Text {
  "/murals/{organizer.post("/murals", plan_json(plan, artists)).text_at("id")}"
}

// Sends a drawing, whose rows are separated by spaces here.
pub fn draw(artist: TestClient, mural: Str, number: Int, rows: Str) -> Reply {
  body = json.object().put("rows", rows.words().map(row => copy row)).finish()
  artist.put("{mural}/panels/{number}", body)
}

// Finishes a panel by sending back its sketch.
pub fn finish(artist: TestClient, mural: Str, number: Int) {
  panel = "{mural}/panels/{number}"
  expect artist.put(panel, "\{\"rows\":{artist.get(panel).json_at("rows")}}").status() == 204
}

pub fn unveil_as(member: TestClient, mural: Str) -> Reply { member.post("{mural}/unveiling", "") }

pub fn leave(member: TestClient) { expect member.delete("/me").status() == 204 }

// The reply's status and its error code, as in "409 not_unveiled".
pub fn refusal(reply: Reply) -> Text { "{reply.status()} {reply.text_at("error")}" }

// The status of each panel, separated by spaces.
pub fn statuses(member: TestClient, mural: Str) -> Text {
  reply = member.get(mural)
  List.filled_by(reply.int_at("panels.size"), at => reply.text_at("panels.{at}.status")).join(" ")
}

pub fn hand_over(organizer: TestClient, mural: Str, number: Int, name: Str) -> Reply {
  organizer.put("{mural}/panels/{number}/artist", json.object().put("name", name).finish())
}

pub fn supply(organizer: TestClient, mural: Str, supplies: Supplies) -> Reply {
  organizer.put("{mural}/supplies", json.encode(supplies))
}

// The size of every table as text, including the library's own.
pub fn stored_bytes() -> Int { stored_rows().sum(row => row.key.size + row.value.size) }
