// Finishes a mural whose strips are deeper than a new plan's may be. The server saved old_data/
// before it had that limit. Ann and Bo share two panels of 5 by 5, with strips 2 deep, and Ann has
// drawn the first.
import exec
import io
import json { Json }
import web
import ./helpers/program

const old_data = embed "old_data/"

data Rect { x: Int, y: Int, width: Int, height: Int }
data Strip { side: Text, area: Rect, rows: List<Text> }
data Easel is Json { rows: List<Text>, strips: List<Strip> }
data Summary { id: Text }
data Murals is Json { murals: List<Summary> }
data Unveiling is Json { rows: List<Text>, paintable_cells: Int }

fn main() {
  io.make_folders("data")
  for (name, contents) in old_data { io.save("data/{name}", contents) }
  server = program.start()
  (ann, bo) = (program.log_in("ann"), program.log_in("bo"))
  id = bo.get_json<Murals>("/murals").murals[0].id

  panel: Url = "/murals/{id}/panels/1"
  easel = bo.get_json<Easel>(panel)
  area = Rect { x: 3, y: 0, width: 2, height: 5 }
  if easel.strips != [Strip { side: "left", area, rows: ["..", "b.", "rr", "..", ".."] }] {
    panic("the strip isn't as it was planned")
  }

  sketch = json.object().put("rows", easel.rows).finish()
  _ = bo.request(panel, web.Request { method: "PUT", body: :json(sketch) })
  wall = ann.post("/murals/{id}/unveiling", :empty).parse_json<Unveiling>()
  rows: List<Text> = ["bbb.......", "bbbb......", "bbbrrr....", "bbb.......", "bbb......."]
  if wall != Unveiling { rows, paintable_cells: 50 } { panic("the wall isn't what they drew") }

  _ = exec.stop(server, :term, 10s)
}
