// Unveils a mural that couldn't be planned today. The server saved old_plan_data/ before it checked
// names, evened out shares or took asks. Di planned a row of nine places with three windows, and
// Ann and Bo have finished it.
import exec
import io
import json { Json }
import ./helpers/program

const old_data = embed "old_plan_data/"

data Paint { name: Text }
data Panel { artist: Text }
data Mural is Json { title: Text, palette: List<Paint>, panels: List<Panel> }
data Summary { id: Text }
data Murals is Json { murals: List<Summary> }
data Waiting is Json { waiting_for: List<Text> }
data Unveiling is Json { title: Text, paintable_cells: Int }

fn main() {
  io.make_folders("data")
  for (name, contents) in old_data { io.save("data/{name}", contents) }
  var server = program.start()
  (ann, bo) = (program.log_in("ann"), program.log_in("bo"))
  id = bo.get_json<Murals>("/murals").murals[0].id

  unveiling: Url = "/murals/{id}/unveiling"
  if bo.post(unveiling, :empty).parse_json<Waiting>().waiting_for != ["ann"] {
    panic("Bo isn't waiting for Ann")
  }

  _ = exec.stop(server, :kill, 0s)
  server = program.start()
  if ann.post(unveiling, :empty).parse_json<Unveiling>()
      != Unveiling { title: "   ", paintable_cells: 90 } {
    panic("the wall wasn't unveiled")
  }

  mural = bo.get_json<Mural>("/murals/{id}")
  if mural.title != "   " or mural.palette[1].name != "a\u{0}b" { panic("its names have changed") }
  if mural.panels.map(panel => panel.artist).join(" ") != "ann bo ann ann ann ann" {
    panic("its shares have changed")
  }

  _ = exec.stop(server, :term, 10s)
}
