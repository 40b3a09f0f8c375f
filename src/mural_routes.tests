import json
import tasks
import server/scenarios { anonymous }
import ./samples
import ./scenes {
  draw, finish, hand_over, leave, plan_json, plan_mural, refusal, sign_up, stored_bytes, unveil_as,
  with_key, with_server,
}

test "planning a mural deals its first wave, around a door" with scenarios {
  with_server(() => {
    (ann, _) = (sign_up("ann"), sign_up("bo"))
    plan = samples.plan(3, 1, [Rect { x: 0, y: 0, width: 4, height: 3 }])
    expect anonymous().post("/murals", plan_json(plan, ["ann", "bo"])).status() == 401

    reply = ann.post("/murals", plan_json(plan, ["ann", "bo"]))
    expect reply.status() == 201 and reply.int_at("panels.size") == 2
    expect reply.json_at("panels.0")
      == `{"number":0,"area":{"x":3,"y":0,"width":3,"height":3},"artist":"bo","status":"open"}`
    expect reply.json_at("panels.1")
      == `{"number":1,"area":{"x":6,"y":0,"width":3,"height":3},"artist":"ann","status":"waiting"}`
  })
}

test "the artists have to be different members" with scenarios {
  with_server(() => {
    ann = sign_up("ann")
    unknown = ann.post("/murals", plan_json(samples.plan(2, 1), ["ann", "nobody"]))
    expect unknown.status() == 400 and unknown.text_at("field") == "artists[1]"

    twice = ann.post("/murals", plan_json(samples.plan(2, 1), ["ann", "ANN"]))
    expect refusal(twice) == "400 repeated_artist"
  })
}

// A plan with this title, and this name for its second color, which needn't fit their types.
fn plan_with_names(title: Str, color: Str) -> Text {
  plan_json(samples.without_red(samples.wide_plan(2, 1)), ["ann", "bo"])
    .replace(`"River"`, json.quote(title))
    .replace(`"blue"`, json.quote(color))
}

test "a blank or unprintable title or color's name is refused" with scenarios {
  with_server(() => {
    (ann, _) = (sign_up("ann"), sign_up("bo"))
    for name in ["   ", "a\nb", "\u{1b}[2J", "a\u{0}b", "\u{a0}"] {
      for (plan, field) in [
        (plan_with_names(name, "red"), "title"),
        (plan_with_names("River", name), "palette[1].name"),
      ] {
        reply = ann.post("/murals", plan)
        expect refusal(reply) == "400 bad_request" and reply.text_at("field") == field
      }
    }

    expect ann.get("/murals").int_at("murals.size") == 0
  })
}

test "other names come back as they were sent" with scenarios {
  with_server(() => {
    (ann, _) = (sign_up("ann"), sign_up("bo"))
    reply = ann.post("/murals", plan_with_names("Río  2 ", "青"))
    expect reply.status() == 201
    expect reply.text_at("title") == "Río  2 " and reply.text_at("palette.1.name") == "青"
  })
}

test "a title may have 200 characters and a color's name 60, even invisible ones" with scenarios {
  with_server(() => {
    (ann, _) = (sign_up("ann"), sign_up("bo"))
    for plan in [
      plan_with_names("青".repeat(200), "blue"),
      plan_with_names("River", "青".repeat(60)),
      plan_with_names("\u{200b}", "blue"),
    ] {
      expect ann.post("/murals", plan).status() == 201
    }

    for (plan, field) in [
      (plan_with_names("青".repeat(201), "blue"), "title"),
      (plan_with_names("River", "青".repeat(61)), "palette[1].name"),
    ] {
      reply = ann.post("/murals", plan)
      expect refusal(reply) == "400 bad_request" and reply.text_at("field") == field
    }
  })
}

test "a wall may have 100 openings and 32 columns, and its panels are 3 to 64 wide" with scenarios {
  with_server(() => {
    (ann, _) = (sign_up("ann"), sign_up("bo"))
    plan = plan_with_names("River", "blue")
    cell = Rect { x: 0, y: 0, width: 1, height: 1 }
    for accepted in [
      plan.replace("[]", json.encode(List.filled(100, cell))),
      plan.replace(`"columns":2`, `"columns":32`),
    ] {
      expect accepted != plan and ann.post("/murals", accepted).status() == 201
    }

    for (refused, field) in [
      (plan.replace("[]", json.encode(List.filled(101, cell))), "wall.openings"),
      (plan.replace(`"columns":2`, `"columns":33`), "wall.columns"),
      (plan.replace(`"panel_width":5`, `"panel_width":2`), "wall.panel_width"),
      (plan.replace(`"panel_width":5`, `"panel_width":65`), "wall.panel_width"),
    ] {
      reply = ann.post("/murals", refused)
      expect refusal(reply) == "400 bad_request" and reply.text_at("field") == field
    }
  })
}

test "only its crew can find a mural" with scenarios {
  with_server(() => {
    (ann, bo, cy, dee) = (sign_up("ann"), sign_up("bo"), sign_up("cy"), sign_up("dee"))
    mural = plan_mural(ann, samples.plan(2, 1), ["bo", "cy"])
    expect [ann, bo, cy].all(member => member.get(mural).text_at("organizer") == "ann")
    expect bo.get("/murals").json_at("murals.0.your_open_panels") == "[0]"
    expect cy.get("/murals").json_at("murals.0.your_open_panels") == "[]"

    expect dee.get(mural).status() == 404 and dee.get(mural).body == dee.get("/murals/none").body
    expect dee.get("/murals").int_at("murals.size") == 0
  })
}

test "murals are listed a page at a time, oldest first" with scenarios {
  with_server(() => {
    (ann, _) = (sign_up("ann"), sign_up("bo"))
    murals = List.filled_by(3, _ => plan_mural(ann, samples.plan(2, 1), ["ann", "bo"]))
    rest = ann.get("/murals?from={ann.get("/murals?limit=2").text_at("next")}")
    expect "/murals/{rest.text_at("murals.0.id")}" == murals[2] and rest.json_at("next") == "null"
  })
}

test "the list follows a hand-over, and a page has 1 to 200 murals" with scenarios {
  with_server(() => {
    (di, ann, _, cy) = (sign_up("di"), sign_up("ann"), sign_up("bo"), sign_up("cy"))
    mural = plan_mural(di, samples.without_red(samples.wide_plan(3, 1)), ["ann", "bo", "cy"])
    expect hand_over(di, mural, 0, "cy").status() == 204
    expect cy.get("/murals").json_at("murals.0.your_open_panels") == "[0,2]"
    expect ann.get(mural).status() == 404

    expect cy.get("/murals?limit=200").status() == 200
    for limit in [0, 201] {
      expect refusal(cy.get("/murals?limit={limit}")) == "400 bad_request"
    }
  })
}

test "only its organizer can delete a mural" with scenarios {
  with_server(() => {
    (ann, bo) = (sign_up("ann"), sign_up("bo"))
    mural = plan_mural(ann, samples.plan(2, 1), ["ann", "bo"])
    expect refusal(bo.delete(mural)) == "403 not_organizer"
    expect ann.delete(mural).status() == 204
    expect bo.get(mural).status() == 404
  })
}

test "a stand-in can't delete another member's work, until that member has left" with scenarios {
  with_server(() => {
    (di, ann, bo) = (sign_up("di"), sign_up("ann"), sign_up("bo"))
    mural = plan_mural(di, samples.wide_plan(2, 1), ["ann", "bo"])
    finish(ann, mural, 0)
    finish(bo, mural, 1)
    leave(di)
    for artist in [bo, ann] { expect refusal(artist.delete(mural)) == "403 others_work" }

    expect unveil_as(bo, mural).status() == 200
    picture = ann.get("{mural}/picture")
    for artist in [bo, ann] { expect refusal(artist.delete(mural)) == "403 others_work" }
    expect picture.status() == 200 and ann.get("{mural}/picture").body == picture.body

    leave(ann)
    expect bo.delete(mural).status() == 204 and bo.get(mural).status() == 404
  })
}

test "nor can someone who's handed a panel, but a stand-in may delete their own work"
    with scenarios {
  with_server(() => {
    (di, ann, bo, cy) = (sign_up("di"), sign_up("ann"), sign_up("bo"), sign_up("cy"))
    mural = plan_mural(di, samples.wide_plan(2, 1), ["ann", "bo"])
    finish(ann, mural, 0)
    leave(di)
    expect refusal(bo.delete(mural)) == "403 others_work"
    expect hand_over(bo, mural, 1, "cy").status() == 204
    expect refusal(cy.delete(mural)) == "403 others_work"
    expect ann.delete(mural).status() == 204
  })
}

test "an organizer may delete anyone's work" with scenarios {
  with_server(() => {
    (di, ann, _) = (sign_up("di"), sign_up("ann"), sign_up("bo"))
    mural = plan_mural(di, samples.plan(2, 1), ["ann", "bo"])
    finish(ann, mural, 0)
    expect di.delete(mural).status() == 204
  })
}

test "a drawing that races a stand-in's delete is either kept or never accepted" with scenarios {
  with_server(() => {
    (di, ann, bo) = (sign_up("di"), sign_up("ann"), sign_up("bo"))
    mural = plan_mural(di, samples.plan(2, 1), ["ann", "bo"])
    leave(di)
    (drawn, deleted) = simulate(
      only: [],
      () => tasks.all(
        () => draw(ann, mural, 0, "... rrr ...").status(),
        () => bo.delete(mural).status(),
      ),
    )

    expect (drawn, deleted, ann.get(mural).status()) is (204, 403, 200) | (404, 204, 404)
  })
}

test "a deleted mural takes up no room, even if it was planned with a key" with scenarios {
  with_server(() => {
    (ann, _) = (sign_up("ann"), sign_up("bo"))
    before = stored_bytes()
    retrier = with_key(ann, "first")
    expect ann.delete(plan_mural(retrier, samples.plan(32, 32), ["ann", "bo"])).status() == 204
    expect stored_bytes() - before < 1_000
  })
}

test "a repeated plan makes no second mural, and shows the first as it is now" with scenarios {
  with_server(() => {
    (ann, _) = (sign_up("ann"), sign_up("bo"))
    (retrier, plan) = (with_key(ann, "first"), plan_json(samples.plan(2, 1), ["ann", "bo"]))
    first = simulate(() => retrier.post("/murals", plan))
    again = retrier.post("/murals", plan)
    mural = "/murals/{again.text_at("id")}"
    expect again.status() == 201 and again.body == ann.get(mural).body
    if first.end is :status(201) { expect first.body == again.body }
    expect refusal(retrier.post("/murals", plan.replace("River", "Sea"))) == "409 key_reused"

    expect draw(ann, mural, 0, "... ... ...").status() == 204
    expect retrier.post("/murals", plan).int_at("wave") == 2
    expect ann.delete(mural).status() == 204
    expect retrier.post("/murals", plan).status() == 404
    expect ann.get("/murals").int_at("murals.size") == 0
  })
}

fn plan_with_strips(
  width: Int,
  height: Int,
  strip_depth: Int,
  columns: Int = 2,
  rows: Int = 1,
) -> Text {
  wall = Wall { columns, rows, panel_width: width, panel_height: height, strip_depth }
  plan_json(samples.plan_on(wall), ["ann", "bo"])
}

test "a plan is refused if its strips would show nearly all of a panel" with scenarios {
  with_server(() => {
    (ann, _) = (sign_up("ann"), sign_up("bo"))
    reply = ann.post("/murals", plan_with_strips(17, 17, 8, columns: 3, rows: 3))
    expect refusal(reply) == "400 strip_too_deep"
    expect reply.text_at("field") == "wall.strip_depth"
    expect ann.get("/murals").int_at("murals.size") == 0
  })
}

test "a strip may be 1 deep, or an eighth of a panel's shorter side" with scenarios {
  with_server(() => {
    (ann, _) = (sign_up("ann"), sign_up("bo"))
    for (width, height, depth) in [
      (15, 64, 2),
      (64, 15, 2),
      (23, 23, 3),
      (64, 63, 8),
      (17, 17, 8),
    ] {
      reply = ann.post("/murals", plan_with_strips(width, height, depth))
      expect refusal(reply) == "400 strip_too_deep"
      expect reply.text_at("field") == "wall.strip_depth"
    }

    expect ann.get("/murals").int_at("murals.size") == 0
    for (width, height, depth) in [(3, 3, 1), (16, 16, 2), (40, 24, 3), (64, 64, 8)] {
      reply = ann.post("/murals", plan_with_strips(width, height, depth))
      expect reply.status() == 201 and reply.int_at("wall.strip_depth") == depth
    }
  })
}

test "doors and windows don't count in how deep a strip may be" with scenarios {
  with_server(() => {
    (ann, _) = (sign_up("ann"), sign_up("bo"))
    window = Rect { x: 2, y: 2, width: 12, height: 12 }
    wall = Wall {
      columns: 2,
      rows: 1,
      panel_width: 16,
      panel_height: 16,
      strip_depth: 2,
      openings: [window],
    }

    expect ann.post("/murals", plan_json(samples.plan_on(wall), ["ann", "bo"])).status() == 201
  })
}

test "a plan with deep strips and another fault is refused for the other" with scenarios {
  with_server(() => {
    (ann, _, _) = (sign_up("ann"), sign_up("bo"), sign_up("cy"))
    all_strips = plan_with_strips(3, 3, 1).replace(`"strip_depth":1`, `"strip_depth":2`)
    reply = ann.post("/murals", all_strips)
    expect refusal(reply) == "400 bad_request"
    expect reply.text_at("field") == "wall"

    deep = plan_with_strips(17, 17, 8)
    expect ann.post("/murals", deep.replace(`"bo"`, `"nobody"`)).text_at("field") == "artists[1]"
    for (plan, code) in [
      (deep.replace(`,"bo"`, ""), "too_few_artists"),
      (deep.replace(`"bo"`, `"ann"`), "repeated_artist"),
      (deep.replace(`"bo"`, `"bo","cy"`), "too_many_artists"),
      (plan_with_strips(17, 17, 8, columns: 1), "no_neighbors"),
    ] {
      expect refusal(ann.post("/murals", plan)) == "400 {code}"
    }
  })
}

test "a plan is refused for its title, its colors, its artists and then its strips" with scenarios {
  with_server(() => {
    (ann, _) = (sign_up("ann"), sign_up("bo"))
    wall = Wall { columns: 2, rows: 1, panel_width: 17, panel_height: 17, strip_depth: 8 }
    var plan = plan_json(samples.without_red(samples.plan_on(wall)), ["ann", "bo"])

    // Each plan has all the faults of the one before it, and one more, which takes precedence.
    expect refusal(ann.post("/murals", plan)) == "400 strip_too_deep"
    for (right, wrong, field) in [
      (`"bo"`, `"nobody"`, "artists[1]"),
      (`"blue"`, `" "`, "palette[1].name"),
      (`"River"`, `" "`, "title"),
    ] {
      plan = plan.replace(right, wrong)
      reply = ann.post("/murals", plan)
      expect refusal(reply) == "400 bad_request" and reply.text_at("field") == field
    }
  })
}

test "a member's 101st mural is refused as one too many, however deep its strips" with scenarios {
  with_server(() => {
    (ann, _) = (sign_up("ann"), sign_up("bo"))
    for _ in 0..100 { _ = plan_mural(ann, samples.plan(2, 1), ["ann", "bo"]) }
    for depth in [1, 8] {
      reply = ann.post("/murals", plan_with_strips(17, 17, depth))
      expect reply.status() == 409
      expect reply.body == `{"error":"conflict","message":"You organize too many murals."}`
    }
  })
}
