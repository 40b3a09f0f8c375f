// Backs up a finished mural and restores it, by running the commands that README.md shows.
import exec
import web
import ./helpers/murals { Wall, put }
import ./helpers/program

const readme = embed "../README.md"

const supplies = `{"cell_mm": 500, "coats": 2, "coverage": 8, "cans": [{"ml": 250, "price": 600}]}`

// The first block of commands under this heading.
fn commands_under(heading: Str) -> Text {
  section =
    readme.utf8()?.cut_text("\n### {heading}\n").1 else panic("README.md has no such heading")
  block = section.cut_text("```sh\n").1 else panic("README.md has no commands there")
  block.cut_text("```").0
}

// Returns whether the commands succeeded.
fn sh(commands: Str) -> Bool {
  options = exec.Start { error: :inherit, overrides: exec.any_environment() }
  exec.run(exec.any_shell("sh", commands), options, timeout: 30s).code() == 0
}

// The design, the picture and the order, as each of the crew gets them.
fn replies(id: Str) -> List<List<u8>> {
  ["ann", "bo"].flat_map(name => {
    member = program.log_in(name)
    ["unveiling", "picture", "order"].map(page => member.get("/murals/{id}/{page}").body)
  })
}

fn main() {
  (back_up, restore) = (commands_under("Backing up"), commands_under("Restoring"))
  var server = program.start()
  crew = murals.sign_up_crew()
  id = crew.plan(Wall { columns: 2, rows: 1, panel_width: 5, panel_height: 3 })
  crew.draw_every_panel(id, _ => [".....", "bbbbb", "....."])
  _ = crew.unveil(id)
  _ = crew.ann.request("/murals/{id}/supplies", put(supplies))
  before = replies(id)
  program.stop(server)
  if not sh(back_up) { panic("the backup failed") }

  // Neither the server nor a backup may take a missing or an empty folder for the data.
  for loss in ["rm -r data", "mkdir data"] {
    if not sh(loss) or not sh(`DATA_THERE=1 "$PROGRAM" 2>&1 | grep -q "^error: DATA_THERE"`) {
      panic("the server didn't refuse to start without its data")
    }

    if sh(back_up) { panic("there's a backup of nothing") }
  }

  if not sh("rmdir data") { panic("the server left something in the empty folder") }

  // The first restore has no folder. The second replaces data from which the mural was deleted.
  for _ in 0..2 {
    if not sh(restore) { panic("the restore failed") }
    server = program.start([exec.EnvVar { name: "DATA_THERE", value: "1" }])
    if replies(id) != before { panic("the restored mural isn't the same") }
    _ = program.log_in("ann").request("/murals/{id}", web.Request { method: "DELETE" })
    program.stop(server)
  }
}
