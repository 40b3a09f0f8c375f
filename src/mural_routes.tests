import server/scenarios { anonymous }
import ./samples
import ./scenes { plan_json, sign_up, with_server }

test "planning a mural deals its first wave, around a door" with scenarios {
  with_server(() => {
    (ann, _) = (sign_up("ann"), sign_up("bo"))
    plan = samples.plan(3, 1, [Rect { x: 0, y: 0, width: 4, height: 3 }])
    expect anonymous().post("/murals", plan_json(plan, ["ann", "bo"])).status() == 401

    reply = ann.post("/murals", plan_json(plan, ["ann", "bo"]))
    expect reply.status() == 201 and reply.int_at("panels.size") == 2
    expect reply.json_at("panels.0")
      == `{"number":0,"area":{"x":3,"y":0,"width":3,"height":3},"artist":"bo","status":"open"}`
    expect reply.json_at("panels.1")
      == `{"number":1,"area":{"x":6,"y":0,"width":3,"height":3},"artist":"ann","status":"waiting"}`
  })
}

test "the artists have to be different members" with scenarios {
  with_server(() => {
    ann = sign_up("ann")
    unknown = ann.post("/murals", plan_json(samples.plan(2, 1), ["ann", "nobody"]))
    expect unknown.status() == 400 and unknown.text_at("field") == "artists[1]"

    twice = ann.post("/murals", plan_json(samples.plan(2, 1), ["ann", "ANN"]))
    expect twice.status() == 400 and twice.text_at("error") == "repeated_artist"
  })
}
