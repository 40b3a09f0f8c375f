// Unveils a mural that couldn't be planned today. The server saved old_plan_data/ before it checked
// names, evened out shares or took asks. Di planned a row of nine places with three windows, and
// Ann and Bo have finished it.
import json { Json }
import ./helpers/murals { Mural }
import ./helpers/program

const old_data = embed "old_plan_data/"

data Waiting is Json { waiting_for: List<Text> }

fn main() {
  var server = program.start_on(old_data)
  crew = murals.log_in_crew()
  id = crew.first_mural_id()
  if crew.bo.post("/murals/{id}/unveiling", :empty).parse_json<Waiting>().waiting_for != ["ann"] {
    panic("Bo isn't waiting for Ann")
  }

  server = program.kill_and_restart(server)
  wall = crew.unveil(id)
  if wall.title != "   " or wall.paintable_cells != 90 { panic("the wall wasn't unveiled") }

  mural = crew.bo.get_json<Mural>("/murals/{id}")
  if mural.title != "   " or mural.palette[1].name != "a\u{0}b" { panic("its names have changed") }
  if mural.panels.map(panel => panel.artist).join(" ") != "ann bo ann ann ann ann" {
    panic("its shares have changed")
  }

  program.stop(server)
}
