import server/scenarios { anonymous, becomes_true, day, kill, start, stored_rows, wait }
import ./samples
import ./scenes { draw, hand_over, plan_mural, refusal, sign_up, unveil_as, with_server }

test "logging out only ends its own session" with scenarios {
  with_server(() => {
    (ann, _) = (sign_up("ann"), sign_up("bo"))
    mural = plan_mural(ann, samples.without_red(samples.wide_plan(2, 1)), ["ann", "bo"])
    second = scenes.log_in("ann")
    expect second.post("/logout", "").status() == 204
    expect second.get("/murals").status() == 401 and ann.get(mural).status() == 200
  })
}

test "an old session needs the password to delete the account" with scenarios {
  with_server(() => {
    ann = sign_up("ann")
    wait(day)
    expect ann.delete("/me").status() == 403
    expect ann.call("DELETE", "/me", `{"password":"ann password"}`).status() == 204
  })
}

test "a mural outlives its organizer, and goes with the last of its crew" with scenarios {
  with_server(() => {
    (ann, bo, cy) = (sign_up("ann"), sign_up("bo"), sign_up("cy"))
    mural = plan_mural(ann, samples.plan(3, 1), ["ann", "bo"])
    expect draw(ann, mural, 0, "... rrr ...").status() == 204
    scenes.leave(ann)
    wait(1m)

    // Whoever takes her name gets nothing of hers.
    expect sign_up("ann").get("{mural}/panels/0").status() == 404
    expect bo.get(mural).json_at("organizer") == "null"

    expect hand_over(bo, mural, 2, "cy").status() == 204
    expect draw(bo, mural, 1, "... rrr ...").status() == 204
    expect draw(cy, mural, 2, "... rrr ...").status() == 204
    expect unveil_as(cy, mural).json_at("shapes.0.artists") == `[null,"bo","cy"]`

    scenes.leave(bo)
    wait(1m)
    expect cy.get("{mural}/unveiling").status() == 200 and stored_rows("murals").size == 1
    scenes.leave(cy)
    expect becomes_true(1m, () => stored_rows("murals").is_empty())
  })
}

test "however many murals a crew leaves, they all go, and no other does" with scenarios {
  count = each(1, 4, 5, 13)
  with_server(() => {
    (ann, bo, cy) = (sign_up("ann"), sign_up("bo"), sign_up("cy"))
    for _ in 0..count {
      _ = plan_mural(ann, samples.plan(2, 1), ["bo", "cy"])
      mural = plan_mural(ann, samples.plan(2, 1), ["ann", "bo"])
      expect draw(ann, mural, 0, "... rrr ...").status() == 204
    }

    scenes.leave(ann)
    wait(1m)
    scenes.leave(bo)
    kill()
    start([])
    wait(1m)
    expect stored_rows("murals").size == count and cy.get("/murals").int_at("murals.size") == count
  })
}

test "an email address isn't a name, since it couldn't be named as an artist" with scenarios {
  with_server(() => {
    reply = anonymous().post("/join", `{"name":"cy@example.com","password":"a long password"}`)
    expect refusal(reply) == "400 name_is_address"
  })
}
