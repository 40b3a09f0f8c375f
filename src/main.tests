// Tests of the server as a whole. The ones that take `set_up_crew` try every route.
import random
import server/access_test { Customer }
import server/request_search
import server/scenarios { anonymous, stored_rows }
import server/two_worlds
import ./mural { Plan }
import ./palette { Paint }
import ./samples
import ./scenes {
  draw, finish, hand_over, log_in, plan_mural, sign_up, statuses, supply, unveil_as, with_key,
  with_server,
}
import ./supplies { ColorSupplies }
import ./wall { Wall }

fn set_up_crew(name: Str) -> Customer {
  (organizer, spare, artist) = (sign_up(name), log_in(name), sign_up("{name}2"))
  palette = samples.colors().map(paint => Paint { ..paint, name: "{name}'s {paint.name}" })
  plan = Plan { ..samples.plan(2, 1), title: "{name}'s wall", palette }
  mural = plan_mural(organizer, plan, [organizer.name, artist.name])
  expect draw(organizer, mural, 0, "... rrr ...").status() == 204
  expect artist.get("{mural}/panels/1").status() == 200
  expect hand_over(organizer, mural, 1, artist.name).status() == 204
  expect supply(organizer, mural, samples.supplies()).status() == 204

  unveiled = plan_mural(organizer, plan, [organizer.name, artist.name])
  expect draw(organizer, unveiled, 0, "... rrr ...").status() == 204
  expect draw(artist, unveiled, 1, "... rrr ...").status() == 204
  expect unveil_as(organizer, unveiled).status() == 200
  var supplies = samples.supplies()
  supplies.colors = [
    ColorSupplies { symbol: "r", cans: supplies.cans },
    ColorSupplies { symbol: "b" },
  ]
  expect supply(organizer, unveiled, supplies).status() == 204
  Customer {
    people: [organizer, artist],
    refused: [
      (artist, "DELETE /murals/:id"),
      (artist, "PUT /murals/:id/panels/:number/artist"),
      (artist, "PUT /murals/:id/supplies"),
    ],
    leavers: [(spare, spare.new_request("POST", "/logout", ""))],
  }
}

test "each route keeps two murals' crews apart" with scenarios {
  set_time_limit(5m)

  // The server's members are one collective, so an organizer may name any of them as an artist.
  access_test.run(with_server, set_up_crew, [
    :shared_input("POST /murals", ""),  // The items of `artists`, which have no name of their own.
    :shared_input("PUT /murals/:id/panels/:number/artist", "name"),
  ])
}

test "no sequence of requests breaks a rule" (seed: request_search.Seed) with scenarios {
  set_time_limit(5m)
  request_search.run(with_server, seed, set_up_crew)
}

// Ann draws all but the strip differently in two worlds, and the others then try every route.
test "neither a neighbor nor the organizer can tell what's beyond the strip" with scenarios {
  two_worlds.run(with_server, worlds => {
    (ann, bo, organizer) = (sign_up("ann"), sign_up("bo"), sign_up("olga"))
    mural = plan_mural(organizer, samples.plan(2, 1), ["ann", "bo"])
    _ = worlds.secretly_either(
      owner: ann,
      outsiders: [bo, organizer, anonymous()],
      () => draw(ann, mural, 0, "... rrr ..."),
      () => draw(ann, mural, 0, "bb. bbr bb."),
    )
    expect supply(organizer, mural, samples.supplies()).status() == 204
    expect draw(bo, mural, 1, "... ... ...").status() == 422
    expect hand_over(organizer, mural, 0, "olga").status() == 409
    expect hand_over(bo, mural, 0, "bo").status() == 403
    expect unveil_as(organizer, mural).status() == 409
    expect unveil_as(bo, mural).status() == 403
  })
}

// The library stores the response to each write that has a key, and no quota of ours counts those.
test "whatever was sent with a key, nothing of a deleted mural is kept" (seed: u64) with scenarios {
  var rng = random.new(seed)
  planned = samples.random_mural(edit rng) else return
  with_server(() => {
    (ann, bo) = (sign_up("ann"), sign_up("bo"))
    plan = samples.plan_on(Wall { ..planned.plan.wall, strip_depth: 1 })
    mural = plan_mural(with_key(ann, "plan"), plan, ["ann", "bo"])
    while statuses(ann, mural).words().list().find("open") is some(number) {
      artist = if ann.get(mural).text_at("panels.{number}.artist") == "ann" { ann } else { bo }
      expect hand_over(with_key(ann, "hand-{number}"), mural, number, artist.name).status() == 204
      finish(with_key(artist, "draw-{number}"), mural, number)
    }

    expect unveil_as(with_key(ann, "unveil"), mural).status() == 200
    expect supply(with_key(ann, "supply"), mural, samples.supplies()).status() == 204
    expect with_key(ann, "delete").delete(mural).status() == 204
    for row in stored_rows() {
      expect row.value.size < 500
      expect not row.value.contains(plan.title) and not row.value.contains("cell_mm")
      expect not plan.palette.any(paint => row.value.contains(paint.hex))
    }
  })
}
