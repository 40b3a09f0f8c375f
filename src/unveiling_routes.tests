import tasks
import server/scenarios { TestClient, kill, start, wait }
import ./geometry { Rect }
import ./samples
import ./scenes { draw, finish, leave, plan_mural, refusal, sign_up, unveil_as, with_server }

test "the wall stays hidden until it's finished and its organizer unveils it" with scenarios {
  with_server(() => {
    (ann, bo) = (sign_up("ann"), sign_up("bo"))
    mural = plan_mural(ann, samples.plan(2, 1), ["ann", "bo"])
    expect draw(ann, mural, 0, "... ... ...").status() == 204
    expect refusal(unveil_as(ann, mural)) == "409 not_finished"
    expect refusal(unveil_as(bo, mural)) == "403 not_organizer"

    expect draw(bo, mural, 1, "... ... ...").status() == 204
    expect refusal(ann.get("{mural}/unveiling")) == "409 not_unveiled"
    expect bo.get(mural).json_at("is_unveiled") == "false"

    unveiled = unveil_as(ann, mural)
    expect unveiled.status() == 200 and bo.get(mural).json_at("is_unveiled") == "true"
    kill()
    start([])
    expect bo.get("{mural}/unveiling").body == unveiled.body
    expect unveil_as(ann, mural).body == unveiled.body
  })
}

test "the panels are joined around a door, with their shapes and paint" with scenarios {
  with_server(() => {
    (ann, bo) = (sign_up("ann"), sign_up("bo"))
    door = Rect { x: 0, y: 2, width: 4, height: 4 }
    mural = plan_mural(ann, samples.plan(2, 2, [door]), ["ann", "bo"])
    expect draw(ann, mural, 0, "... .rr ###").status() == 204
    expect draw(bo, mural, 1, "... rr. #r.").status() == 204
    expect draw(ann, mural, 2, "#r. #rr #..").status() == 204

    reply = unveil_as(ann, mural)
    expect reply.json_at("rows") == `["......",".rrrr.","####r.","####r.","####rr","####.."]`
    expect reply.int_at("paintable_cells") == 20 and reply.int_at("paint.0.cells") == 12
    expect reply.json_at("paint.1") == `{"symbol":"r","name":"red","hex":"#d1495b","cells":8}`
    expect reply.int_at("paint.2.cells") == 0
    expect reply.json_at("shapes")
      == `[{"symbol":"r","cells":8,"panels":[0,1,2],"artists":["ann","bo"],"runs":[`
        + `{"x":1,"y":1,"length":4},{"x":4,"y":2,"length":1},`
        + `{"x":4,"y":3,"length":1},{"x":4,"y":4,"length":2}]}]`
  })
}

// The names in a 202, as JSON.
fn awaited(reply: scenarios.Reply) -> Text {
  expect reply.status() == 202 and reply.body == "\{\"waiting_for\":{reply.json_at("waiting_for")}}"
  reply.json_at("waiting_for")
}

// A finished wall, with a panel for each of the artists.
fn finished_wall(organizer: TestClient, artists: [TestClient]) -> Text {
  names = artists.map(artist => copy artist.name)
  mural = plan_mural(organizer, samples.wide_plan(3, 1), names)
  for number in [0, 2, 1] { finish(artists[number], mural, number) }
  mural
}

test "the artists unveil a finished wall by all asking" with scenarios {
  with_server(() => {
    (di, ann, bo, cy) = (sign_up("di"), sign_up("ann"), sign_up("bo"), sign_up("cy"))
    mural = plan_mural(di, samples.wide_plan(3, 1), ["ann", "bo", "cy"])
    finish(ann, mural, 0)
    finish(cy, mural, 2)
    expect refusal(unveil_as(cy, mural)) == "403 not_organizer"

    finish(bo, mural, 1)
    for _ in 0..2 { expect awaited(unveil_as(bo, mural)) == `["ann","cy"]` }
    kill()
    start([])
    expect awaited(unveil_as(ann, mural)) == `["cy"]`
    expect refusal(ann.get("{mural}/unveiling")) == "409 not_unveiled"

    unveiled = unveil_as(cy, mural)
    expect unveiled.status() == 200 and unveiled.int_at("paintable_cells") == 45
    again = unveil_as(bo, mural)
    expect again.status() == 200 and again.body == unveiled.body
    expect di.get("{mural}/unveiling").body == unveiled.body
  })
}

test "an ask only counts for its own mural" with scenarios {
  with_server(() => {
    (di, ann, bo) = (sign_up("di"), sign_up("ann"), sign_up("bo"))
    plan = samples.without_red(samples.wide_plan(2, 1))
    (first, second) = (plan_mural(di, plan, ["ann", "bo"]), plan_mural(di, plan, ["ann", "bo"]))
    for mural in [first, second] {
      finish(ann, mural, 0)
      finish(bo, mural, 1)
    }

    expect awaited(unveil_as(ann, first)) == `["bo"]`
    expect awaited(unveil_as(bo, second)) == `["ann"]`
    expect unveil_as(bo, first).status() == 200
    expect refusal(bo.get("{second}/unveiling")) == "409 not_unveiled"
  })
}

test "a deleted account isn't waited for, but deleting it unveils nothing" with scenarios {
  with_server(() => {
    (di, ann, bo, cy) = (sign_up("di"), sign_up("ann"), sign_up("bo"), sign_up("cy"))
    mural = finished_wall(di, [ann, bo, cy])
    expect awaited(unveil_as(ann, mural)) == `["bo","cy"]`
    expect awaited(unveil_as(bo, mural)) == `["cy"]`
    leave(cy)
    wait(1m)

    // Nor is a newcomer who takes his name.
    expect unveil_as(sign_up("cy"), mural).status() == 404
    expect refusal(ann.get("{mural}/unveiling")) == "409 not_unveiled"
    expect unveil_as(ann, mural).status() == 200
  })
}

test "the organizer waits for nobody" with scenarios {
  with_server(() => {
    (di, ann, bo, cy) = (sign_up("di"), sign_up("ann"), sign_up("bo"), sign_up("cy"))
    mural = finished_wall(di, [ann, bo, cy])
    expect awaited(unveil_as(ann, mural)) == `["bo","cy"]`
    for member in [di, bo, ann] { expect unveil_as(member, mural).status() == 200 }
  })
}

test "nobody waits for an organizer who's also an artist" with scenarios {
  with_server(() => {
    (ann, bo) = (sign_up("ann"), sign_up("bo"))
    mural = plan_mural(ann, samples.river(), ["ann", "bo"])
    finish(ann, mural, 0)
    finish(bo, mural, 1)
    expect unveil_as(bo, mural).status() == 200
  })
}

test "when the artists all ask at once, the last of them unveils the wall" with scenarios {
  with_server(() => {
    (di, ann, bo, cy) = (sign_up("di"), sign_up("ann"), sign_up("bo"), sign_up("cy"))
    mural = finished_wall(di, [ann, bo, cy])
    (first, second, third) = simulate(
      only: [],
      () => tasks.all(
        () => unveil_as(ann, mural).status(),
        () => unveil_as(bo, mural).status(),
        () => unveil_as(cy, mural).status(),
      ),
    )

    expect [first, second, third].sorted() == [200, 202, 202]
  })
}

test "an ask that was answered outlasts any fault" with scenarios {
  with_server(() => {
    (di, ann, bo, cy) = (sign_up("di"), sign_up("ann"), sign_up("bo"), sign_up("cy"))
    mural = finished_wall(di, [ann, bo, cy])
    reply = simulate(() => unveil_as(bo, mural))
    if reply.end is not :status(202) { expect awaited(unveil_as(bo, mural)) == `["ann","cy"]` }
    expect awaited(unveil_as(ann, mural)) == `["cy"]`
  })
}

type Who = di | ann | bo | cy | eve
type Step = ask(Who) | leave(Who) | finish | restart

// Who should be able to unveil a wall, from the requirements alone.
data Model {
  organizer: Who,
  is_finished: Bool = false,
  is_unveiled: Bool = false,
  asked: List<Who> = [],
  gone: List<Who> = [],
}

// In the order of their lowest panels. Cy has a second panel, which is the last to be drawn.
const artists_in_order: List<Who> = [:cy, :ann, :bo]

// Returns the status that the request should get, and the error or the names that go with it.
fn Model.ask(edit self, who: Who) -> Text {
  if who != @organizer and not artists_in_order.has(who) { return "404 not_found" }
  acts_alone = who == @organizer or @gone.has(@organizer)
  if not @is_finished {
    return if acts_alone { "409 not_finished" } else { "403 not_organizer" }
  }

  @asked.push(who)
  awaited = artists_in_order.filter(it => it != @organizer and not (@asked + @gone).has(it))
  if acts_alone or awaited.is_empty() { @is_unveiled = true }
  if @is_unveiled { "200" } else { "202 {json.encode(awaited.map(it => copy it.name))}" }
}

fn outcome(reply: scenarios.Reply) -> Text {
  match reply.status() {
    200 => "200"
    202 => "202 {awaited(reply)}"
    else => refusal(reply)
  }
}

test "whoever goes quiet or leaves, the other artists can unveil the wall, and only together" (
  organizer: Who,
  is_finished_first: Bool,
  steps: List<Step>,
) with scenarios {
  with_server(() => {
    members = Map.of(Who.all, who => (who, sign_up(who.name)))
    names = artists_in_order.map(who => copy who.name)
    mural = plan_mural(members[organizer], samples.plan(4, 1), names)
    for number in [0, 2, 1] { finish(members[artists_in_order[number]], mural, number) }

    var model = Model { organizer }
    opening: List<Step> = if is_finished_first { [:finish] } else { [] }
    closing: List<Step> = artists_in_order.filter(who => who != organizer).map(who => :ask(who))
    for step in opening + steps + closing {
      match step {
        :ask(who) if not model.gone.has(who) =>
          expect outcome(unveil_as(members[who], mural)) == model.ask(who)
        :leave(who) if not model.gone.has(who) => {
          leave(members[who])
          model.gone.push(who)
        }
        :finish if not model.is_finished and not model.gone.has(:cy) => {
          finish(members[:cy], mural, 3)
          model.is_finished = true
        }
        :restart => {
          kill()
          start([])
        }
        else => continue
      }

      if artists_in_order.first_where(who => not model.gone.has(who)) is some(who) {
        expect (members[who].get("{mural}/unveiling").status() == 200) == model.is_unveiled
      }
    }
  })
}
