import server/saved_state
import ./geometry { Rect }
import ./samples
import ./state { database }

// Plans the first mural of a collective whose members are Ann, Bo and Cy.
fn first_mural(plan: Plan, artists: [Text]) -> Mural {
  var tx = saved_state.fake_tx("", Moment.epoch())
  for name in ["ann", "bo", "cy"] {
    _ = members.add_account(edit tx, name, members.no_password(), database)
  }

  new_mural(plan, artists, tx.members, State {})
}

test "a mural needs two artists or more, and a panel for each" {
  expect first_mural(samples.plan(2, 1), []) fails e and e.code == "too_few_artists"
  expect first_mural(samples.plan(2, 1), ["ann"]) fails e and e.code == "too_few_artists"
  expect first_mural(samples.plan(2, 1), ["ann", "ann"]) fails e and e.code == "repeated_artist"
  expect first_mural(samples.plan(2, 1), ["ann", "bo", "cy"]) fails e
    and e.code == "too_many_artists"
}

test "a mural needs panels that share an edge" {
  door = Rect { x: 3, y: 0, width: 3, height: 3 }
  glass = Rect { x: 0, y: 0, width: 9, height: 3 }
  plan = each(samples.plan(1, 1), samples.plan(3, 1, [door]), samples.plan(3, 1, [glass]))
  expect first_mural(plan, ["ann", "bo"]) fails e and e.code == "no_neighbors"
}
