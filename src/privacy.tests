// Ann draws what's hidden differently in two worlds, and the others then try every route. Unlike
// the proof, these go through the handlers, and cover routes that are added later.
import server/scenarios { TestClient, anonymous, wait }
import server/two_worlds
import ./samples
import ./scenes {
  draw, hand_over, leave, log_in, plan_mural, refusal, sign_up, statuses, supply, unveil_as,
  with_server,
}
import ./wall { Wall }

with scenarios

// Olga organizes four panels of 17 cells by 16, with strips 2 deep:
//
//     0 Ann    1 Bo
//     2 Cy     3 Dee
data Crew {
  mural: Text,
  olga: TestClient,
  ann: TestClient,
  bo: TestClient,
  cy: TestClient,
  dee: TestClient,
}

fn gather_crew() -> Crew {
  (olga, ann, bo) = (sign_up("olga"), sign_up("ann"), sign_up("bo"))
  (cy, dee) = (sign_up("cy"), sign_up("dee"))
  wall = Wall { columns: 2, rows: 2, panel_width: 17, panel_height: 16, strip_depth: 2 }
  mural = plan_mural(olga, samples.plan_on(wall), ["ann", "bo", "cy", "dee"])
  Crew { mural, olga, ann, bo, cy, dee }
}

const blank = "................. ".repeat(16)
const red = "rrrrrrrrrrrrrrrrr ".repeat(16)

// This has the same two strips as `red`, and differs in every other cell.
const blue_within = "bbbbbbbbbbbbbbbrr ".repeat(14) + "rrrrrrrrrrrrrrrrr ".repeat(2)

fn Crew.draw_first(self, edit worlds: two_worlds.Worlds, outsiders: [TestClient], other: Str) {
  reply = worlds.secretly_either(
    owner: @ann,
    outsiders,
    () => draw(@ann, @mural, 0, red),
    () => draw(@ann, @mural, 0, other),
  )
  expect reply.status() == 204
  expect draw(@dee, @mural, 3, red).status() == 204
}

// two_worlds can't make these up, since they never succeed here.
fn Crew.pry(self, outsiders: [TestClient]) {
  for outsider in outsiders {
    expect unveil_as(outsider, @mural).status() >= 400
    expect hand_over(outsider, @mural, 0, outsider.name).status() >= 400
  }
}

test "nobody can tell what's beyond a deep strip, on either side" {
  set_time_limit(5m)
  two_worlds.run(with_server, worlds => {
    crew = gather_crew()
    Crew { mural, olga, bo, cy, dee, .. } = crew
    crew.draw_first(edit worlds, [bo, cy, dee, olga, anonymous()], blue_within)
    for (artist, number) in [(bo, 1), (cy, 2)] {
      expect artist.get("{mural}/panels/{number}").int_at("strips.size") == 2
      expect draw(artist, mural, number, blank).status() == 422
    }

    crew.pry([bo, cy, dee, olga, anonymous()])
  })
}

test "a panel that meets at a corner shows nothing at all" {
  set_time_limit(5m)
  two_worlds.run(with_server, worlds => {
    crew = gather_crew()
    Crew { mural, olga, bo, dee, .. } = crew
    crew.draw_first(edit worlds, [dee, olga], blank)
    expect draw(bo, mural, 1, red).status() == 204
    expect dee.get("{mural}/panels/3").int_at("strips.size") == 1
    crew.pry([dee, olga])
  })
}

test "handing a panel over shows no more, to its old artist, its new one or the organizer" {
  set_time_limit(5m)
  two_worlds.run(with_server, worlds => {
    (crew, eve) = (gather_crew(), sign_up("eve"))
    Crew { mural, olga, bo, cy, .. } = crew
    crew.draw_first(edit worlds, [eve, olga, bo, cy], blue_within)
    for (heir, number) in [(eve, 1), (olga, 2)] {
      expect hand_over(olga, mural, number, heir.name).status() == 204
      expect heir.get("{mural}/panels/{number}").int_at("strips.size") == 2
    }

    crew.pry([eve, olga, bo, cy])
  })
}

test "an artist whose panel is taken away before its wave never sees its strips" {
  set_time_limit(5m)
  two_worlds.run(with_server, worlds => {
    crew = gather_crew()
    Crew { mural, olga, ann, bo, .. } = crew
    _ = worlds.secretly_either(
      owner: ann,
      outsiders: [bo],
      () => draw(ann, mural, 0, red),
      () => draw(ann, mural, 0, blank),
    )
    expect refusal(bo.get("{mural}/panels/1")) == "409 not_dealt"
    expect hand_over(olga, mural, 1, "cy").status() == 204
    expect draw(crew.dee, mural, 3, red).status() == 204
    expect bo.get("{mural}/panels/1").status() == 404
    crew.pry([bo])
  })
}

test "standing in for the organizer shows no more" {
  set_time_limit(5m)
  two_worlds.run(with_server, worlds => {
    crew = gather_crew()
    Crew { mural, olga, bo, cy, dee, .. } = crew
    crew.draw_first(edit worlds, [bo, cy, dee], blue_within)
    leave(olga)
    wait(1m)
    for stand_in in [bo, cy, dee] { expect refusal(stand_in.delete(mural)) == "403 others_work" }

    expect hand_over(bo, mural, 2, "bo").status() == 204
    expect bo.get("{mural}/panels/2").int_at("strips.size") == 2
    crew.pry([log_in("bo"), cy, dee])
  })
}

test "a finished wall stays hidden until it's unveiled" {
  set_time_limit(5m)
  two_worlds.run(
    with_server,
    worlds => {
      crew = gather_crew()
      Crew { mural, olga, bo, cy, dee, .. } = crew
      crew.draw_first(edit worlds, [olga, bo, cy, dee], blue_within)
      expect draw(bo, mural, 1, red).status() == 204 and draw(cy, mural, 2, red).status() == 204
      expect supply(olga, mural, samples.supplies()).status() == 204
      expect statuses(olga, mural) == "finished finished finished finished"
      expect refusal(hand_over(olga, mural, 0, "olga")) == "409 already_finished"

      // Ann hasn't asked, so asking tells the others nothing.
      for artist in [bo, cy, dee] {
        expect unveil_as(artist, mural).status() == 202
        expect hand_over(artist, mural, 0, artist.name).status() == 403
      }
    },
    except: ["POST /murals/:id/unveiling"],  // Olga may send this, and it's meant to tell.
  )
}
