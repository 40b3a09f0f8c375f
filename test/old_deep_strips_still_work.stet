// Finishes a mural whose strips are deeper than a new plan's may be. The server saved old_data/
// before it had that limit. Ann and Bo share two panels of 5 by 5, with strips 2 deep, and Ann has
// drawn the first. It knew nothing of supplies either, so this goes on to the paint order.
import json { Json }
import web
import ./helpers/murals { Easel, Rect, Strip, put }
import ./helpers/program

const old_data = embed "old_data/"

data Order is Json { total_price: Int }

fn main() {
  server = program.start_on(old_data)
  crew = murals.log_in_crew()
  (ann, bo, id) = (crew.ann, crew.bo, crew.first_mural_id())

  easel = bo.get_json<Easel>("/murals/{id}/panels/1")
  area = Rect { x: 3, y: 0, width: 2, height: 5 }
  if easel.strips != [Strip { side: "left", area, rows: ["..", "b.", "rr", "..", ".."] }] {
    panic("the strip isn't as it was planned")
  }

  // The picture shows him those same ten cells, in six rectangles, with gray on either side.
  picture = bo.get("/murals/{id}/picture").body.utf8_lossy()
  if picture.count("<rect ") != 16
      or picture.count(`width="3" height="1" fill="#cccccc"`) != 5
      or picture.count(`width="5" height="1" fill="#cccccc"`) != 5 {
    panic("the picture doesn't show just the strip")
  }

  crew.draw_every_panel(id, open => open.rows)
  wall = crew.unveil(id)
  rows: List<Text> = ["bbb.......", "bbbb......", "bbbrrr....", "bbb.......", "bbb......."]
  if wall.rows != rows or wall.paintable_cells != 50 { panic("the wall isn't what they drew") }

  order: Url = "/murals/{id}/order"
  refused = bo.send(order, web.Request {})
  if program.refusal(refused) != "409 no_supplies" { panic("there's an order without supplies") }

  // Each cell takes one can.
  supplies = `{"cell_mm": 1000, "coats": 1, "coverage": 10, "cans": [{"ml": 100, "price": 3}]}`
  _ = ann.request("/murals/{id}/supplies", put(supplies))
  if bo.get_json<Order>(order).total_price != 150 { panic("the order is wrong") }

  program.stop(server)
}
