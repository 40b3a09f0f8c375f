// A picture of the wall as an SVG document, with a rectangle for each stretch of one fill.
import markup
import ./mural { Plan }
import ./picture { Picture }

const gray = "#cccccc"

// A rectangle that's one cell high.
pub data Stretch { x: Int, y: Int, width: Int, fill: Text }

pub data Svg { width: Int, height: Int, stretches: List<Stretch> }

// A paintable cell that has no color in the picture is gray.
pub fn Svg.of(picture: Picture, plan: Plan) -> Svg {
  area = plan.wall.area()
  var stretches = List<Stretch>()
  for y in 0..area.height {
    for x in 0..area.width {
      if not plan.wall.is_paintable(x, y) { continue }

      fill: Str = if picture.at(x, y) is some(color) { plan.palette[color].hex } else { gray }
      if edit stretches.last() is some(last) and last.runs_on(x, y, fill) {
        last.width += 1
      } else {
        stretches.push(Stretch { x, y, width: 1, fill })
      }
    }
  }

  Svg { width: area.width, height: area.height, stretches }
}

fn Stretch.runs_on(self, x: Int, y: Int, fill: Str) -> Bool {
  @y == y and @x + @width == x and @fill == fill
}

// Without crispEdges, a browser would blend each rectangle's edges, and seams would show.
pub fn Svg.document(self) -> Text {
  rects = @stretches.map(stretch => stretch.rect())
  document: Html = """
    <svg xmlns="http://www.w3.org/2000/svg" viewBox="0 0 {@width} {@height}" shape-rendering="crispEdges">{rects}</svg>
    """
  document.xml()
}

fn Stretch.rect(self) -> Html {
  """
    <rect x="{@x}" y="{@y}" width="{@width}" height="1" fill="{@fill}"/>
    """
}
