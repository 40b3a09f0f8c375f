import json
import server/scenarios {
  Reply, anonymous, as_user, checkpoint, count_files_containing, count_writes_containing,
  run_command, start, stored_rows,
}
import ./main
import ./scenes { log_in, refusal, sign_up, with_key, with_server }

with scenarios

const code = "ochre-ladder-2027"

fn with_join_code(scene: fn()) {
  scenarios.run(main.main, settings: ["JOIN_CODE={code}"], scene)
}

fn login_json(name: Str) -> Text { "\{\"name\":\"{name}\",\"password\":\"{name} password\"}" }

fn join_json(name: Str, code_json: Str) -> Text {
  "{login_json(name).trim_suffix("}")},\"code\":{code_json}}"
}

fn join(name: Str, sent: Str) -> Reply {
  anonymous().post("/join", join_json(name, json.quote(sent)))
}

test "only the exact code makes an account" {
  with_join_code(() => {
    ann = join("ann", code)
    expect ann.status() == 201 and as_user("ann").with_login(ann).get("/murals").status() == 200

    before = stored_rows()
    expect refusal(anonymous().post("/join", login_json("bo"))) == "403 wrong_join_code"
    for wrong in ["", "ochre-ladder-202", "ochre-ladder-20277", "OCHRE-LADDER-2027"] {
      expect refusal(join("bo", wrong)) == "403 wrong_join_code"
    }

    expect refusal(join("bo", " {code}")) == "403 wrong_join_code"
    expect refusal(join("bo", "{code}\n")) == "403 wrong_join_code"
    for not_text in ["null", "true", "2027", `["ochre-ladder-2027"]`] {
      expect refusal(anonymous().post("/join", join_json("bo", not_text))) == "403 wrong_join_code"
    }

    expect stored_rows() == before
    expect anonymous().post("/login", login_json("bo")).status() == 401
  })
}

test "without the code, nobody learns whether a name is taken or allowed" {
  with_join_code(() => {
    expect join("ann", code).status() == 201
    free = join("bo", "wrong")
    for name in ["ann", "cy@example.com", ""] {
      expect refusal(join(name, "wrong")) == "403 wrong_join_code"
        and join(name, "wrong").body == free.body
    }

    again = join("ann", code)
    expect refusal(again) == "409 taken"
  })
}

test "a new code ends the old one and keeps the members, and neither is logged or saved" {
  with_join_code(() => {
    (since, new_code) = (checkpoint(), "0123456789abcdef")
    joined = with_key(anonymous(), "join").post("/join", join_json("ann", json.quote(code)))
    start(["JOIN_CODE={new_code}"])
    expect as_user("ann").with_login(joined).get("/murals").status() == 200
    expect log_in("ann").get("/murals").status() == 200

    (refused, bo) = (join("bo", code), join("bo", new_code))
    expect refusal(refused) == "403 wrong_join_code" and bo.status() == 201
    taken = join("bo", new_code)
    unreadable = anonymous().post("/join", join_json("cy", new_code))
    expect taken.status() == 409 and unreadable.status() == 400

    start([])
    expect count_files_containing("ann") > 0 and since.was_logged("POST /join")
    for secret in [code, new_code] {
      expect not [joined, refused, bo, taken, unreadable].any(reply => reply.contains(secret))
      expect since.places_reached(secret) == [] and count_writes_containing(secret) == 0
    }
  })
}

test "a code of under 16 characters stops the server before it opens its data" {
  short = each("0123456789abcde", "", "ééééééééééééééé")
  scenarios.run(main.main, autostart: false, () => {
    ended = run_command("JOIN_CODE={short}")
    expect ended.exit_code == 2 and ended.stderr.contains("JOIN_CODE")
    expect short.is_empty() or not (ended.stdout + ended.stderr).contains(short)
    expect count_files_containing("murals") == 0

    start(["JOIN_CODE={code}"])
    expect count_files_containing("murals") > 0
  })
}

test "with no join code, anyone may join, and a code is ignored" {
  ignored = each(`"anything"`, "null", "2027")
  with_server(() => {
    expect sign_up("ann").get("/murals").status() == 200
    expect anonymous().post("/join", join_json("bo", ignored)).status() == 201
  })
}
