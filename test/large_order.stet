// Orders the most paint that the limits allow on the built server.
import json { Json }
import web
import ./helpers/murals { Wall, put }
import ./helpers/program

data Purchase { ml: Int, count: Int }
data Color { needed_ml: Int, cans: List<Purchase>, price: Int, left_ml: Int }
data Pot { ml: Int }
data Artist { pots: List<Pot> }
data Order is Json { colors: List<Color>, artists: List<Artist> }

data Can is Json { ml: Int, price: Int }

fn supplies(cell_mm: Int, offers: [(Int, Int)]) -> Text {
  json.object()
    .put("cell_mm", cell_mm)
    .put("coats", 5)
    .put("base_coats", 2)
    .put("coverage", 2)
    .put("spare_percent", 50)
    .put("cans", offers.map(((ml, price)) => Can { ml, price }))
    .finish()
}

fn timed_order(member: web.Client, id: Str) -> Order {
  began = Clock.monotonic()
  order = member.get_json<Order>("/murals/{id}/order")
  if Clock.monotonic() - began > 2s { panic("the order took over two seconds") }
  order
}

fn main() {
  server = program.start()
  crew = murals.sign_up_crew()
  id = crew.plan(Wall { columns: 32, rows: 32, panel_width: 16, panel_height: 16 })
  crew.draw_every_panel(id, _ => List.filled(16, ".".repeat(16)))
  _ = crew.unveil(id)

  ann = crew.ann
  path: Url = "/murals/{id}/supplies"
  gallons = [(237, 899), (473, 1499), (946, 2399), (3785, 5999), (18927, 24999)]
  _ = ann.request(path, put(supplies(61, gallons)))
  refused = ann.send(path, put(supplies(62, gallons)))
  if program.refusal(refused) != "400 wall_too_large" {
    panic("a wall of over 1,000 square meters wasn't refused")
  }

  order = timed_order(ann, id)
  cans: List<Purchase> = [Purchase { ml: 18927, count: 270 }, Purchase { ml: 3785, count: 3 }]
  if order.artists != List.filled(2, Artist { pots: [Pot { ml: 2560525 }] })
      or order.colors[0] != Color { needed_ml: 5121050, cans, price: 6767727, left_ml: 595 } {
    panic("the order is wrong")
  }

  // These are the slowest cans to choose among, since every amount has its own mix and all tie.
  _ = ann.request(path, put(supplies(61, [50, 51, 53, 57, 59].map(ml => (ml, ml)))))
  if timed_order(ann, id).colors[0].left_ml != 0 { panic("a cheaper mix was enough") }

  program.stop(server)
}
