import json
import tasks
import server/scenarios
import ./samples
import ./scenes {
  draw, hand_over, plan_mural, refusal, sign_up, statuses, unveil_as, with_key, with_server,
}
import ./wall { Wall }

test "the next wave is dealt when the last open panel is finished" with scenarios {
  with_server(() => {
    (ann, bo, cy) = (sign_up("ann"), sign_up("bo"), sign_up("cy"))
    mural = plan_mural(ann, samples.plan(3, 1), ["ann", "bo", "cy"])
    expect draw(ann, mural, 0, "... ... ...").status() == 204
    expect statuses(bo, mural) == "finished waiting open"
    expect refusal(bo.get("{mural}/panels/1")) == "409 not_dealt"
    expect refusal(draw(bo, mural, 1, "... ... ...")) == "409 not_dealt"

    expect draw(cy, mural, 2, "... ... ...").status() == 204
    expect statuses(bo, mural) == "finished open finished" and bo.get(mural).int_at("wave") == 2
  })
}

// The rows of a panel of 17 by 16 that has this motif at `left` and `top`, and is otherwise
// blank.
fn on_blank_panel(left: Int, top: Int, motif: Str) -> List<Text> {
  var rows = List.filled(16, ".".repeat(17))
  for down, row in motif.words().list() {
    rows[top + down] = (".".repeat(left) + row).pad_end(17, '.')
  }

  rows
}

// The drawings are 6 by 5, and lie around the point where the four panels meet.
test "an artist sees a strip of each finished neighbor, and a sketch of its lines" with scenarios {
  with_server(() => {
    (ann, bo) = (sign_up("ann"), sign_up("bo"))
    wall = Wall { columns: 2, rows: 2, panel_width: 17, panel_height: 16, strip_depth: 2 }
    mural = plan_mural(ann, samples.plan_on(wall), ["ann", "bo"])
    expect ann.get("{mural}/panels/0").json_at("strips") == "[]"
    first_rows = on_blank_panel(11, 11, "bbbbb. bbbbrr bbbb.. r..... .b....")
    expect draw(ann, mural, 0, first_rows.join(" ")).status() == 204

    east = bo.get("{mural}/panels/1")
    blank_above = `"..",`.repeat(11)
    expect east.json_at("rows") == json.encode(on_blank_panel(0, 12, "r"))
    expect east.json_at("strips")
      == `[{"side":"left","panel":0,"area":{"x":15,"y":0,"width":2,"height":16},"rows":[`
        + blank_above
        + `"b.","rr","..","..",".."]}]`
    east_rows = on_blank_panel(0, 11, "..bbbb r.bbbb .rbbbb ..bbbb ......")
    expect draw(bo, mural, 1, east_rows.join(" ")).status() == 204

    south = bo.get("{mural}/panels/2")
    expect south.int_at("strips.size") == 1 and south.text_at("strips.0.side") == "top"
    expect south.json_at("strips.0.rows") == `["...........r.....","............b...."]`
    south_rows = on_blank_panel(11, 0, ".b.... ..b... rrrrrr rrrrrr rrrrrr")
    expect draw(bo, mural, 2, south_rows.join(" ")).status() == 204

    first = ann.get("{mural}/panels/0")
    expect first.text_at("status") == "finished"
      and first.json_at("rows") == json.encode(first_rows)
    expect first.text_at("strips.0.side") == "right" and first.text_at("strips.1.side") == "bottom"
    expect first.json_at("strips.0.rows") == `[` + blank_above + `"..","r.",".r","..",".."]`
    expect first.json_at("strips.1.rows") == `["............b....",".............b..."]`
  })
}

test "a drawing that drops a line is refused, and its panel stays open" with scenarios {
  with_server(() => {
    (ann, bo) = (sign_up("ann"), sign_up("bo"))
    mural = plan_mural(ann, samples.plan(2, 1), ["ann", "bo"])
    expect draw(ann, mural, 0, "... rrr ...").status() == 204

    refused = draw(bo, mural, 1, "... .rr ...")
    expect refusal(refused) == "422 line_not_continued"
    expect refused.text_at("field") == "rows[1][0]"
    expect statuses(bo, mural) == "finished open"
    expect draw(bo, mural, 1, "... rr. ...").status() == 204
  })
}

test "a line may end at a neighbor that's already finished" with scenarios {
  with_server(() => {
    (ann, bo) = (sign_up("ann"), sign_up("bo"))
    mural = plan_mural(ann, samples.plan(2, 1), ["ann", "bo"])
    expect draw(ann, mural, 0, "... ... ...").status() == 204
    expect draw(bo, mural, 1, "... rrr ...").status() == 204
    expect unveil_as(ann, mural).text_at("rows.1") == "...rrr"
  })
}

test "two panels are neighbors even if a door covers their whole seam" with scenarios {
  with_server(() => {
    (ann, bo) = (sign_up("ann"), sign_up("bo"))
    door = Rect { x: 4, y: 0, width: 2, height: 3 }
    wall = Wall { columns: 2, rows: 1, panel_width: 5, panel_height: 3, openings: [door] }
    mural = plan_mural(ann, samples.without_red(samples.plan_on(wall)), ["ann", "bo"])
    expect statuses(bo, mural) == "open waiting"
    expect draw(ann, mural, 0, "bbbb# bbbb# bbbb#").status() == 204

    easel = bo.get("{mural}/panels/1")
    expect easel.int_at("strips.size") == 1 and easel.json_at("strips.0.rows") == `["#","#","#"]`
    expect easel.json_at("rows") == `["#....","#....","#...."]`
    expect draw(bo, mural, 1, "#bbbb #bbbb #bbbb").status() == 204

    unveiled = unveil_as(ann, mural)
    expect unveiled.json_at("shapes") == "[]"
    expect unveiled.int_at("paint.0.cells") == 0 and unveiled.int_at("paint.1.cells") == 24
  })
}

test "only its artist sees or draws a panel, and not even the organizer" with scenarios {
  with_server(() => {
    (ann, bo) = (sign_up("ann"), sign_up("bo"))
    mural = plan_mural(ann, samples.plan(2, 1), ["bo", "ann"])
    expect refusal(draw(ann, mural, 0, "... ... ...")) == "403 not_your_panel"
    expect draw(bo, mural, 0, "... .r. ...").status() == 204
    expect refusal(ann.get("{mural}/panels/0")) == "403 not_your_panel"
    expect ["-1", "2", "one"].all(number => ann.get("{mural}/panels/{number}").status() == 404)
  })
}

test "when artists finish together, each panel is drawn once and one wave is dealt" with scenarios {
  with_server(() => {
    (ann, bo, cy) = (sign_up("ann"), sign_up("bo"), sign_up("cy"))
    mural = plan_mural(ann, samples.plan(3, 1), ["ann", "bo", "cy"])
    replies = simulate(only: [], () => tasks.map_index(3, at => match at {
      0 => draw(ann, mural, 0, "... ..r ...")
      1 => draw(ann, mural, 0, "... ..b ...")
      else => draw(cy, mural, 2, "... ... ...")
    }))

    (winner, line) = if replies[0].status() == 204 { (0, "r..") } else { (1, "b..") }
    expect replies[winner].status() == 204 and replies[2].status() == 204
    expect refusal(replies[1 - winner]) == "409 already_finished"
    expect bo.get(mural).int_at("wave") == 2
    expect bo.get("{mural}/panels/1").text_at("rows.1") == line
  })
}

test "whatever fails, an accepted drawing is kept, and a retry finishes the panel" with scenarios {
  with_server(() => {
    (ann, bo) = (sign_up("ann"), sign_up("bo"))
    mural = plan_mural(ann, samples.plan(2, 1), ["ann", "bo"])
    retrier = with_key(ann, "first")
    reply = simulate(() => draw(retrier, mural, 0, "... rrr ..."))
    if reply.end is :status(204) { expect statuses(ann, mural) == "finished open" }

    expect draw(retrier, mural, 0, "... rrr ...").status() == 204
    expect bo.get("{mural}/panels/1").text_at("rows.1") == "r.."
  })
}

test "the organizer hands a panel to a newcomer, and its artist leaves the crew" with scenarios {
  with_server(() => {
    (ann, bo, cy) = (sign_up("ann"), sign_up("bo"), sign_up("cy"))
    mural = plan_mural(ann, samples.plan(2, 1), ["bo", "ann"])
    expect refusal(hand_over(bo, mural, 0, "cy")) == "403 not_organizer"
    expect hand_over(ann, mural, 0, "nobody").text_at("field") == "name"
    expect refusal(hand_over(ann, mural, 0, "ann")) == "409 has_neighbor"
    expect hand_over(ann, mural, 2, "cy").status() == 404
    expect hand_over(ann, mural, 0, "cy").status() == 204

    expect bo.get(mural).status() == 404 and bo.get("/murals").int_at("murals.size") == 0
    expect draw(cy, mural, 0, "... ... ...").status() == 204
    expect refusal(hand_over(ann, mural, 0, "bo")) == "409 already_finished"
  })
}

test "a panel that's handed over as it's finished is only seen by one artist" with scenarios {
  with_server(() => {
    (ann, bo, cy) = (sign_up("ann"), sign_up("bo"), sign_up("cy"))
    mural = plan_mural(ann, samples.plan(2, 1), ["bo", "ann"])
    outcome = simulate(
      only: [],
      () => tasks.all(
        () => draw(bo, mural, 0, "... .r. ...").status(),
        () => hand_over(ann, mural, 0, "cy").status(),
      ),
    )

    seen = cy.get("{mural}/panels/0")
    if outcome == (204, 409) {
      expect seen.status() == 404
    } else {
      expect outcome == (404, 204) and seen.text_at("rows.1") == "..."
    }
  })
}
