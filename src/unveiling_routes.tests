import server/scenarios { kill, start }
import ./geometry { Rect }
import ./samples
import ./scenes { draw, plan_mural, sign_up, with_server }

test "the wall stays hidden until it's finished and its organizer unveils it" with scenarios {
  with_server(() => {
    (ann, bo) = (sign_up("ann"), sign_up("bo"))
    mural = plan_mural(ann, samples.plan(2, 1), ["ann", "bo"])
    expect draw(ann, mural, 0, "... ... ...").status() == 204
    expect ann.post("{mural}/unveiling", "").text_at("error") == "not_finished"

    expect draw(bo, mural, 1, "... ... ...").status() == 204
    expect bo.post("{mural}/unveiling", "").text_at("error") == "not_organizer"
    expect ann.get("{mural}/unveiling").text_at("error") == "not_unveiled"
    expect bo.get(mural).json_at("is_unveiled") == "false"

    unveiled = ann.post("{mural}/unveiling", "")
    expect unveiled.status() == 200 and bo.get(mural).json_at("is_unveiled") == "true"
    kill()
    start([])
    expect bo.get("{mural}/unveiling").body == unveiled.body
    expect ann.post("{mural}/unveiling", "").body == unveiled.body
  })
}

test "the panels are joined around a door, with their shapes and paint" with scenarios {
  with_server(() => {
    (ann, bo) = (sign_up("ann"), sign_up("bo"))
    door = Rect { x: 0, y: 2, width: 4, height: 4 }
    mural = plan_mural(ann, samples.plan(2, 2, [door]), ["ann", "bo"])
    expect draw(ann, mural, 0, "... .rr ###").status() == 204
    expect draw(bo, mural, 1, "... rr. #r.").status() == 204
    expect draw(ann, mural, 2, "#r. #rr #..").status() == 204

    reply = ann.post("{mural}/unveiling", "")
    expect reply.json_at("rows") == `["......",".rrrr.","####r.","####r.","####rr","####.."]`
    expect reply.int_at("paintable_cells") == 20 and reply.int_at("paint.0.cells") == 12
    expect reply.json_at("paint.1") == `{"symbol":"r","name":"red","hex":"#d1495b","cells":8}`
    expect reply.int_at("paint.2.cells") == 0
    expect reply.json_at("shapes")
      == `[{"symbol":"r","cells":8,"panels":[0,1,2],"artists":["ann","bo"],"runs":[`
        + `{"x":1,"y":1,"length":4},{"x":4,"y":2,"length":1},`
        + `{"x":4,"y":3,"length":1},{"x":4,"y":4,"length":2}]}]`
  })
}
