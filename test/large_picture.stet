// Gets the largest wall's picture from the built server, while another mural is being drawn.
import tasks
import ./helpers/murals { Wall, timed_picture }
import ./helpers/program

fn main() {
  server = program.start()
  crew = murals.sign_up_crew()
  stripes = crew.plan(Wall { columns: 8, rows: 8, panel_width: 64, panel_height: 64 })
  crew.draw_every_panel(stripes, _ => List.filled(64, ".b".repeat(31) + ".."))

  // Bo sees his own 32 panels, and the strips along the 56 seams between one row and the next.
  // Those along the other seams have no blue.
  if timed_picture(crew.bo, stripes).count("#00798c") != (32 * 64 + 56) * 31 {
    panic("the picture doesn't show just what its caller may see")
  }

  _ = crew.unveil(stripes)
  other = crew.plan(Wall { columns: 2, rows: 2, panel_width: 3, panel_height: 3 })
  (picture, _) = tasks.all(
    () => timed_picture(crew.bo, stripes),
    () => crew.draw_every_panel(other, easel => easel.rows),
  )
  if not picture.contains(`viewBox="0 0 512 512"`)
      or picture.count("<rect ") != 254_464
      or picture.count("#00798c") != 126_976 {
    panic("the picture is wrong")
  }

  program.stop(server)
}
