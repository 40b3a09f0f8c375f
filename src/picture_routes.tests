import tasks
import server/scenarios { Reply, TestClient, anonymous, kill, start }
import ./geometry { Rect }
import ./mural { Plan }
import ./palette { Paint }
import ./samples
import ./scenes { draw, hand_over, plan_mural, sign_up, unveil_as, with_server }

with scenarios

const plaster = "#f4efe6"
const blue = "#00798c"
const gray = "#cccccc"

// Each rectangle is its x, y, width and fill.
fn document(view_box: Str, rects: [(Int, Int, Int, Str)]) -> Text {
  var text = `<svg xmlns="http://www.w3.org/2000/svg" viewBox="`
  text.add("{view_box}\" shape-rendering=\"crispEdges\">")
  for (x, y, width, fill) in rects {
    text.add("<rect x=\"{x}\" y=\"{y}\" width=\"{width}\" height=\"1\" fill=\"{fill}\"/>")
  }

  text + "</svg>"
}

fn picture(member: TestClient, mural: Str) -> Text {
  reply = member.get("{mural}/picture")
  expect reply.status() == 200 and reply.header("content-type") == "image/svg+xml; charset=utf-8"
  reply.body
}

// Reads a picture back as rows that are separated by spaces, with ? for gray and # for no fill.
fn cells(member: TestClient, mural: Str) -> Text {
  symbols = Map.of_pairs([(plaster, "."), ("#d1495b", "r"), (blue, "b"), (gray, "?")])
  var rows = List<Text>()
  for rect in picture(member, mural).split_text("<rect").list()[1..] {
    [_, x, _, y, _, width, _, _, _, fill, _] = rect.split('"').list() else panic("not a rectangle")
    if number(y) == rows.size { rows.push("") }
    edit row = rows[number(y)]
    row.add("#".repeat(number(x) - row.size) + symbols[fill].repeat(number(width)))
  }

  rows.join(" ")
}

fn number(text: Str) -> Int { text.to_int() else panic("not a whole number") }

test "a wall that has just been planned is gray, but for its door" {
  with_server(() => {
    (ann, bo) = (sign_up("ann"), sign_up("bo"))
    mural = plan_mural(ann, samples.river(), ["ann", "bo"])
    rects = [(0, 0, 10, gray), (0, 1, 8, gray), (9, 1, 1, gray), (0, 2, 8, gray), (9, 2, 1, gray)]
    for member in [ann, bo] { expect picture(member, mural) == document("0 0 10 3", rects) }
  })
}

test "an artist sees her finished panel, and her neighbor only its strip, and not his sketch" {
  with_server(() => {
    (ann, bo) = (sign_up("ann"), sign_up("bo"))
    mural = plan_mural(ann, samples.river(), ["ann", "bo"])
    expect draw(ann, mural, 0, "..... ..bbb bb...").status() == 204
    expect picture(ann, mural) == document("0 0 10 3", [
      (0, 0, 5, plaster),
      (5, 0, 5, gray),
      (0, 1, 2, plaster),
      (2, 1, 3, blue),
      (5, 1, 3, gray),
      (9, 1, 1, gray),
      (0, 2, 2, blue),
      (2, 2, 3, plaster),
      (5, 2, 3, gray),
      (9, 2, 1, gray),
    ])
    expect cells(bo, mural) == "????.????? ????b???#? ????.???#?"
  })
}

test "a finished wall is only seen whole once it's unveiled, and that outlasts a restart" {
  with_server(() => {
    (ann, bo) = (sign_up("ann"), sign_up("bo"))
    mural = plan_mural(ann, samples.river(), ["ann", "bo"])
    expect draw(ann, mural, 0, "..... ..bbb bb...").status() == 204
    expect draw(bo, mural, 1, "..bbb bb.#. ...#.").status() == 204
    expect cells(ann, mural) == "......???? ..bbbb??#? bb....??#?"
    expect cells(bo, mural) == "????...bbb ????bbb.#. ????....#."

    expect unveil_as(ann, mural).status() == 200
    whole = document("0 0 10 3", [
      (0, 0, 7, plaster),
      (7, 0, 3, blue),
      (0, 1, 2, plaster),
      (2, 1, 5, blue),
      (7, 1, 1, plaster),
      (9, 1, 1, plaster),
      (0, 2, 2, blue),
      (2, 2, 6, plaster),
      (9, 2, 1, plaster),
    ])
    for member in [ann, bo] { expect picture(member, mural) == whole }
    kill()
    start([])
    for member in [ann, bo] { expect picture(member, mural) == whole }
  })
}

test "only the crew get a picture, and only while there's a mural" {
  with_server(() => {
    (ann, _, cy) = (sign_up("ann"), sign_up("bo"), sign_up("cy"))
    mural = plan_mural(ann, samples.river(), ["ann", "bo"])
    expect cy.get("{mural}/picture").status() == 404
    expect anonymous().get("{mural}/picture").status() == 401
    expect ann.delete(mural).status() == 204
    expect ann.get("{mural}/picture").status() == 404
  })
}

test "two colors with one hex make one stretch, and a place with no panel is empty" {
  with_server(() => {
    (ann, bo) = (sign_up("ann"), sign_up("bo"))
    ivory = "#FFFFF0"
    plan = Plan {
      ..samples.plan(3, 1, [Rect { x: 6, y: 0, width: 3, height: 3 }]),
      palette: [
        Paint { symbol: ".", name: "plaster", hex: ivory },
        Paint { symbol: "w", name: "white", hex: ivory },
      ],
    }

    mural = plan_mural(ann, plan, ["ann", "bo"])
    expect draw(ann, mural, 0, "... .w. ...").status() == 204
    expect draw(bo, mural, 1, "... .w. ...").status() == 204
    expect unveil_as(ann, mural).status() == 200
    expect picture(bo, mural)
      == document("0 0 9 3", [(0, 0, 6, ivory), (0, 1, 6, ivory), (0, 2, 6, ivory)])
  })
}

test "strips show once a panel is dealt, to whoever has it, and never at a corner" {
  with_server(() => {
    (olga, ann, bo) = (sign_up("olga"), sign_up("ann"), sign_up("bo"))
    (_, dee) = (sign_up("cy"), sign_up("dee"))
    mural = plan_mural(olga, samples.plan(2, 2), ["ann", "bo", "cy", "dee"])
    nothing = "?????? ?????? ?????? ?????? ?????? ??????"
    expect draw(ann, mural, 0, "rrr rrr rrr").status() == 204
    for member in [olga, bo, dee] { expect cells(member, mural) == nothing }

    expect draw(dee, mural, 3, "bbb bbb bbb").status() == 204
    strips = "??r??? ??r??? ??r??? ???bbb ?????? ??????"
    expect cells(bo, mural) == strips and cells(olga, mural) == nothing
    expect cells(dee, mural) == "?????? ?????? ?????? ???bbb ???bbb ???bbb"

    expect hand_over(olga, mural, 1, "olga").status() == 204
    expect cells(olga, mural) == strips and bo.get("{mural}/picture").status() == 404
    expect hand_over(olga, mural, 1, "bo").status() == 204
    expect cells(olga, mural) == nothing
  })
}

test "a picture that's read as the wall is finished and unveiled shows one stage whole" {
  with_server(() => {
    (ann, bo) = (sign_up("ann"), sign_up("bo"))
    mural = plan_mural(ann, samples.plan(2, 1), ["ann", "bo"])
    expect draw(ann, mural, 0, "rrr rrr rrr").status() == 204
    (drawn, unveiled, seen) = simulate(
      only: [],
      () => tasks.all(
        () => draw(bo, mural, 1, "rbb rbb rbb").status(),
        () => unveil_as(ann, mural).status(),
        () => cells(ann, mural),
      ),
    )

    expect drawn == 204 and unveiled is 200 | 409
    expect seen is "rrr??? rrr??? rrr???" | "rrrr?? rrrr?? rrrr??"
      or (unveiled == 200 and seen == "rrrrbb rrrrbb rrrrbb")
  })
}
