import json
import server/scenarios { becomes_true, kill, start, stored_rows, wait }
import ./geometry { Rect }
import ./mural { Plan }
import ./samples
import ./scenes { leave, plan_mural, refusal, sign_up, supply, with_server }
import ./supplies { ColorSupplies }
import ./wall { Wall }

with scenarios

test "the organizer sets the supplies, and the crew reads them" {
  with_server(() => {
    (ann, bo, cy) = (sign_up("ann"), sign_up("bo"), sign_up("cy"))
    mural = plan_mural(ann, samples.river(), ["ann", "bo"])
    missing = bo.get("{mural}/supplies")
    expect refusal(missing) == "409 no_supplies"

    refused = supply(bo, mural, samples.supplies())
    expect refusal(refused) == "403 not_organizer"
    expect supply(cy, mural, samples.supplies()).status() == 404
    expect bo.put("{mural}/supplies", "[]").status() == 403
    expect cy.put("{mural}/supplies", "[]").status() == 404
    expect supply(ann, mural, samples.supplies()).status() == 204

    kill()
    start([])
    expect json.decode<Supplies>(bo.get("{mural}/supplies").body) == samples.supplies()
    expect cy.get("{mural}/supplies").status() == 404
  })
}

test "new supplies replace all of the old, and are read back with their defaults" {
  with_server(() => {
    (ann, _) = (sign_up("ann"), sign_up("bo"))
    mural = plan_mural(ann, samples.river(), ["ann", "bo"])
    expect supply(ann, mural, samples.supplies()).status() == 204

    needed = `{"cell_mm":9,"coats":0,"coverage":2,"cans":[{"ml":90,"price":1},{"ml":50,"price":2}]`
    sent = needed + `,"colors":[{"symbol":"b","coats":null,"coverage":3}]}`
    expect ann.put("{mural}/supplies", sent).status() == 204
    expect ann.get("{mural}/supplies").body
      == needed
        + `,"spare_percent":0,"base_coats":0,"colors":[{"symbol":"b","coverage":3,"stock_ml":0}]}`
  })
}

// Each of these replaces some text of the sample supplies, and makes this field bad.
const faults: List<(Text, Text, Text)> = [
  (`"cell_mm":500`, `"cell_mm":0`, "cell_mm"),
  (`"cell_mm":500`, `"cell_mm":1001`, "cell_mm"),
  (`"coats":2,`, "", "coats"),
  (`"coats":2`, `"coats":-1`, "coats"),
  (`"coats":2`, `"coats":6`, "coats"),
  (`"coverage":8`, `"coverage":7.5`, "coverage"),
  (`"coverage":8`, `"coverage":1`, "coverage"),
  (`"coverage":8`, `"coverage":21`, "coverage"),
  (`{"ml":250,"price":600},{"ml":750,"price":1400},{"ml":2500,"price":3500}`, "", "cans"),
  (`"ml":250,`, `"ml":750,`, "cans"),
  (`"cans":[`, `"cans":[{"ml":50,"price":1},{"ml":51,"price":1},{"ml":52,"price":1},`, "cans"),
  (`"ml":750`, `"ml":49`, "cans[1].ml"),
  (`"ml":750`, `"ml":20001`, "cans[1].ml"),
  (`"price":600`, `"price":0`, "cans[0].price"),
  (`"price":600`, `"price":10000001`, "cans[0].price"),
  (`"spare_percent":10`, `"spare_percent":-1`, "spare_percent"),
  (`"spare_percent":10`, `"spare_percent":51`, "spare_percent"),
  (`"base_coats":0`, `"base_coats":-1`, "base_coats"),
  (`"base_coats":0`, `"base_coats":3`, "base_coats"),
  ("[]", `[{"symbol":"z"}]`, "colors[0].symbol"),
  ("[]", `[{"symbol":"b"},{"symbol":"b"}]`, "colors[1].symbol"),
  ("[]", `[{"symbol":"b","coats":6}]`, "colors[0].coats"),
  ("[]", `[{"symbol":"b","coverage":1}]`, "colors[0].coverage"),
  ("[]", `[{"symbol":"b","cans":[]}]`, "colors[0].cans"),
  ("[]", `[{"symbol":"b","stock_ml":-1}]`, "colors[0].stock_ml"),
  ("[]", `[{"symbol":"b","stock_ml":1000001}]`, "colors[0].stock_ml"),
]

test "a bad value is refused by its field, and changes nothing" {
  with_server(() => {
    (ann, _) = (sign_up("ann"), sign_up("bo"))
    mural = plan_mural(ann, samples.river(), ["ann", "bo"])
    good = json.encode(samples.supplies())
    expect ann.put("{mural}/supplies", good).status() == 204
    for (was, now, field) in faults {
      reply = ann.put("{mural}/supplies", good.replace(was, now))
      expect reply.status() == 400 and reply.text_at("field") == field
      expect ann.get("{mural}/supplies").body == good
    }
  })
}

fn plan_of_width(panel_width: Int, openings: List<Rect> = []) -> Plan {
  samples.plan_on(Wall { columns: 2, rows: 1, panel_width, panel_height: 20, openings })
}

test "the paintable cells may measure 1,000 square meters, and no more" {
  with_server(() => {
    (ann, _) = (sign_up("ann"), sign_up("bo"))
    by_meters = Supplies { ..samples.supplies(), cell_mm: 1000 }
    door = Rect { x: 0, y: 0, width: 2, height: 20 }
    for plan in [plan_of_width(25), plan_of_width(26, [door])] {
      expect supply(ann, plan_mural(ann, plan, ["ann", "bo"]), by_meters).status() == 204
    }

    // Doors that overlap only count once.
    for plan in [plan_of_width(26), plan_of_width(26, [Rect { ..door, width: 1 }; 2])] {
      mural = plan_mural(ann, plan, ["ann", "bo"])
      reply = supply(ann, mural, by_meters)
      expect refusal(reply) == "400 wall_too_large"
      expect reply.text_at("field") == "cell_mm"
      expect refusal(ann.get("{mural}/supplies")) == "409 no_supplies"
    }
  })
}

test "supplies are refused for a color before they're refused for the wall's size" {
  with_server(() => {
    (ann, _) = (sign_up("ann"), sign_up("bo"))
    mural = plan_mural(ann, samples.without_red(plan_of_width(26)), ["ann", "bo"])
    for (symbols, expected, field) in [
      ("", "400 wall_too_large", "cell_mm"),
      ("z", "400 unknown_color", "colors[0].symbol"),
      ("b b", "400 repeated_color", "colors[1].symbol"),
    ] {
      colors = symbols.words().map(symbol => ColorSupplies { symbol })
      reply = supply(ann, mural, Supplies { ..samples.supplies(), cell_mm: 1000, colors })
      expect refusal(reply) == expected and reply.text_at("field") == field
    }
  })
}

test "supplies go when their mural is deleted, or the last of its crew leaves" {
  with_server(() => {
    (ann, bo) = (sign_up("ann"), sign_up("bo"))
    murals = List.filled_by(2, _ => plan_mural(ann, samples.river(), ["ann", "bo"]))
    for mural in murals {
      expect supply(ann, mural, samples.supplies()).status() == 204
    }

    expect ann.delete(murals[0]).status() == 204
    leave(ann)
    wait(1m)
    expect stored_rows("supplies").size == 1
    leave(bo)
    expect becomes_true(1m, () => stored_rows("supplies").is_empty())
  })
}
