import json
import tasks
import server/scenarios { Reply, TestClient, kill, start, stored_rows, wait }
import ./cans { Can, Cans }
import ./samples
import ./scenes {
  draw, hand_over, leave, plan_mural, refusal, sign_up, supply, unveil_as, with_server,
}
import ./supplies { ColorSupplies, Supplies }

with scenarios

data River { mural: Text, ann: TestClient, bo: TestClient }

fn plan_river() -> River {
  (ann, bo) = (sign_up("ann"), sign_up("bo"))
  River { mural: plan_mural(ann, samples.river(), ["ann", "bo"]), ann, bo }
}

fn River.draw(self) {
  expect draw(@ann, @mural, 0, "..... ..bbb bb...").status() == 204
  expect draw(@bo, @mural, 1, "..bbb bb.#. ...#.").status() == 204
}

fn unveiled_river() -> River {
  river = plan_river()
  river.draw()
  expect unveil_as(river.ann, river.mural).status() == 200
  river
}

fn River.order_with(self, colors: List<ColorSupplies>, base_coats: Int = 0) -> Order {
  expect supply(@ann, @mural, Supplies { ..samples.supplies(), colors, base_coats }).status() == 204
  json.decode<Order>(@bo.get("{@mural}/order").body)
}

// Each artist's pots, as in "688. 344b".
fn pots_of(reply: Order) -> List<Text> {
  reply.artists.map(artist => artist.pots.map(pot => "{pot.ml}{pot.symbol}").join(" "))
}

// Each color's cells, what it needs, its cans, their price and what's left.
fn lines_of(reply: Order) -> List<Text> {
  reply.colors.map(color => {
    bought = color.cans.map(can => "{can.count}x{can.ml}").join(" ")
    "{color.cells} {color.needed_ml} [{bought}] {color.price} {color.left_ml}"
  })
}

test "there's no order until the unveiling, with or without supplies" {
  with_server(() => {
    (river, cy) = (plan_river(), sign_up("cy"))
    River { mural, ann, bo } = river
    expect refusal(bo.get("{mural}/order")) == "409 not_unveiled"
    expect supply(ann, mural, samples.supplies()).status() == 204
    river.draw()
    expect [ann, bo].all(member => refusal(member.get("{mural}/order")) == "409 not_unveiled")
    expect cy.get("{mural}/order").status() == 404

    expect unveil_as(ann, mural).status() == 200
    expect bo.get("{mural}/order").int_at("total_price") == 4000
    expect cy.get("{mural}/order").status() == 404
  })
}

test "an unveiled mural's order waits for its supplies, and outlasts a restart" {
  with_server(() => {
    River { mural, ann, bo } = unveiled_river()
    expect refusal(ann.get("{mural}/order")) == "409 no_supplies"
    expect supply(ann, mural, samples.supplies()).status() == 204

    reply = ann.get("{mural}/order")
    expect reply.body
      == `{"colors":[`
        + `{"symbol":".","name":"plaster","hex":"#f4efe6","cells":18,"needed_ml":1238,"stock_ml":0,`
        + `"cans":[{"ml":750,"count":1},{"ml":250,"count":2}],"price":2600,"left_ml":12},`
        + `{"symbol":"b","name":"blue","hex":"#00798c","cells":10,"needed_ml":688,"stock_ml":0,`
        + `"cans":[{"ml":750,"count":1}],"price":1400,"left_ml":62},`
        + `{"symbol":"r","name":"red","hex":"#d1495b","cells":0,"needed_ml":0,"stock_ml":0,`
        + `"cans":[],"price":0,"left_ml":0}],"total_price":4000,"artists":[`
        + `{"name":"ann","panels":[0],"pots":[{"symbol":".","ml":688},{"symbol":"b","ml":344}]},`
        + `{"name":"bo","panels":[1],"pots":[{"symbol":".","ml":550},{"symbol":"b","ml":344}]}]}`

    kill()
    start([])
    expect bo.get("{mural}/order").body == reply.body
  })
}

test "the order follows the latest supplies, with their base coats, stock and colors" {
  with_server(() => {
    river = unveiled_river()
    unveiling = river.bo.get("{river.mural}/unveiling").body
    cans: Cans = [Can { ml: 400, price: 500 }, Can { ml: 1000, price: 1100 }]
    blue = ColorSupplies { symbol: "b", coats: 3, coverage: 5, stock_ml: 450, cans }
    primed = river.order_with([blue, ColorSupplies { symbol: "r", stock_ml: 300 }], base_coats: 1)
    expect pots_of(primed) == ["1204. 825b", "997. 825b"]
    expect lines_of(primed)
      == ["18 2201 [1x2500] 3500 299", "10 1650 [3x400] 1500 0", "0 0 [] 0 300"]
    expect primed.colors.map(color => color.stock_ml) == [0, 450, 300]
    expect primed.total_price == 5000
    expect river.bo.get("{river.mural}/unveiling").body == unveiling

    bare = ColorSupplies { symbol: ".", coats: 0 }
    stocked = river.order_with([bare, ColorSupplies { symbol: "b", stock_ml: 688 }])
    expect pots_of(stocked) == ["344b", "344b"]
    expect lines_of(stocked) == ["18 0 [] 0 0", "10 688 [] 0 0", "0 0 [] 0 0"]
    expect stocked.total_price == 0
  })
}

test "what the stock leaves is bought by the rules for ties" {
  with_server(() => {
    river = unveiled_river()
    ties: List<(List<(Int, Int)>, Text)> = [
      ([(600, 900), (700, 900)], "[1x600] 900"),
      ([(100, 100), (300, 300), (400, 400)], "[2x300] 600"),
      ([(200, 200), (300, 300), (400, 400)], "[1x400 1x200] 600"),
    ]

    for (offers, bought) in ties {
      cans: Cans = offers.map(((ml, price)) => Can { ml, price })
      reply = river.order_with([ColorSupplies { symbol: "b", stock_ml: 88, cans }])
      expect lines_of(reply)[1] == "10 688 {bought} 0"
    }
  })
}

test "panels are painted by whoever finished them, even once their account is gone" {
  with_server(() => {
    (ann, bo, cy) = (sign_up("ann"), sign_up("bo"), sign_up("cy"))
    mural = plan_mural(ann, samples.plan(3, 1), ["ann", "bo"])
    for number in [0, 2] { expect hand_over(ann, mural, number, "cy").status() == 204 }
    for number, artist in [cy, bo, cy] {
      expect draw(artist, mural, number, "... ... ...").status() == 204
    }

    expect unveil_as(ann, mural).status() == 200
    supplies = Supplies { cell_mm: 100, coats: 1, coverage: 8, cans: [Can { ml: 250, price: 600 }] }
    expect supply(ann, mural, supplies).status() == 204
    artists = `[{"name":"cy","panels":[0,2],"pots":[{"symbol":".","ml":23}]},`
      + `{"name":"bo","panels":[1],"pots":[{"symbol":".","ml":12}]}]`
    reply = ann.get("{mural}/order")
    expect reply.json_at("artists") == artists
    expect reply.int_at("colors.0.needed_ml") == 35 and reply.int_at("colors.0.left_ml") == 215

    leave(ann)
    leave(cy)
    wait(1m)
    expect bo.get("{mural}/order").json_at("artists") == artists.replace(`"cy"`, "null")
    expect supply(bo, mural, Supplies { ..supplies, coats: 0 }).status() == 204
    expect bo.get("{mural}/order").json_at("artists.1") == `{"name":"bo","panels":[1],"pots":[]}`
  })
}

test "two deleted accounts keep an entry each" {
  with_server(() => {
    (ann, bo, olga) = (sign_up("ann"), sign_up("bo"), sign_up("olga"))
    river = River { mural: plan_mural(olga, samples.river(), ["ann", "bo"]), ann, bo }
    river.draw()
    expect unveil_as(olga, river.mural).status() == 200
    expect supply(olga, river.mural, samples.supplies()).status() == 204
    leave(ann)
    leave(bo)
    wait(1m)

    reply = json.decode<Order>(olga.get("{river.mural}/order").body)
    expect reply.artists.all(artist => artist.name is none)
    expect pots_of(reply) == ["688. 344b", "550. 344b"]
  })
}

test "an order that's read as supplies race follows one of them whole" {
  with_server(() => {
    River { mural, ann, bo } = unveiled_river()
    expect supply(ann, mural, samples.supplies()).status() == 204
    one_can = Supplies { ..samples.supplies(), coats: 1, cans: [Can { ml: 500, price: 7 }] }
    (first, second, total) = simulate(
      only: [],
      () => tasks.all(
        () => supply(ann, mural, one_can).status(),
        () => supply(ann, mural, Supplies { ..samples.supplies(), coats: 0 }).status(),
        () => bo.get("{mural}/order").int_at("total_price"),
      ),
    )

    expect first == 204 and second == 204 and total is 4000 | 21 | 0
    is_one_can = json.decode<Supplies>(bo.get("{mural}/supplies").body) == one_can
    expect bo.get("{mural}/order").int_at("total_price") == if is_one_can { 21 } else { 0 }
  })
}

test "supplies that are sent as their mural is deleted don't outlast it" {
  with_server(() => {
    River { mural, ann, .. } = plan_river()
    outcome = simulate(
      only: [],
      () => tasks.all(
        () => supply(ann, mural, samples.supplies()).status(),
        () => ann.delete(mural).status(),
      ),
    )

    expect outcome is (204 | 404, 204) and stored_rows("supplies").is_empty()
  })
}
