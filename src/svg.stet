// A picture of the wall as an SVG document, with a rectangle for each stretch of one fill.
import markup
import ./mural { Plan }
import ./palette { Color, Paint }
import ./raster { Raster }
import ./wall { Wall }

const gray = "#cccccc"

// A rectangle that's one cell high.
pub data Stretch { x: Int, y: Int, width: Int, fill: Text }

pub data Svg { width: Int, height: Int, stretches: List<Stretch> }

pub spec fn Stretch.has(self, x: Int, y: Int) -> Bool { @y == y and @x <= x < @x + @width }

// Each paintable cell is in a stretch with its fill, no other cell is in any, and none overlap.
pub spec fn Svg.shows(self, raster: Raster, plan: Plan) -> Bool {
  area = plan.wall.area()
  @width == area.width
    and @height == area.height
    and are_true_to(@stretches, raster, plan)
    and are_longest_and_in_order(@stretches)
    and cover_up_to(@stretches, plan.wall, 0, area.height)
}

spec fn are_true_to(stretches: [Stretch], raster: Raster, plan: Plan) -> Bool {
  every stretch in stretches {
    stretch.width >= 1 and every x: Int, y: Int {
      if stretch.has(x, y) {
        plan.wall.area().has(x, y)
          and plan.wall.is_paintable(x, y)
          and is_fill_of(stretch.fill, raster.at(x, y), plan.palette)
      }
    }
  }
}

pub spec fn is_fill_of(fill: Str, cell: Color?, palette: [Paint]) -> Bool {
  match cell {
    some(color) => color < palette.size and fill == palette[color].hex
    none => fill == "#cccccc"
  }
}

// A later stretch is lower down or further right, and only touches one that has another fill.
spec fn are_longest_and_in_order(stretches: [Stretch]) -> Bool {
  every at, later in stretches {
    every before in 0..at {
      earlier = stretches[before]
      earlier.ends_by(later.x, later.y)
        and not (earlier.has(later.x - 1, later.y) and earlier.fill == later.fill)
    }
  }
}

spec fn Stretch.ends_by(self, x: Int, y: Int) -> Bool { @y < y or (@y == y and @x + @width <= x) }

// The stretches have every paintable cell that comes before this one in reading order.
spec fn cover_up_to(stretches: [Stretch], wall: Wall, next_x: Int, next_y: Int) -> Bool {
  every x: Int, y: Int {
    if wall.area().has(x, y)
        and wall.is_paintable(x, y)
        and (y < next_y or (y == next_y and x < next_x)) {
      any stretch in stretches { stretch.has(x, y) }
    }
  }
}

pub proof fn only_paintable_cells_are_covered_and_once(
  svg: Svg,
  raster: Raster,
  plan: Plan,
  x: Int,
  y: Int,
) {
  require svg.shows(raster, plan)
  claim svg.stretches.count(stretch => stretch.has(x, y))
    == if plan.wall.area().has(x, y) and plan.wall.is_paintable(x, y) { 1 } else { 0 }
}

// A paintable cell that has no color in the raster is gray.
pub fn Svg.of(raster: Raster, plan: Plan) -> Svg {
  claim result.shows(raster, plan)

  area = plan.wall.area()
  var stretches = List<Stretch>()
  for y in 0..area.height {
    invariant are_true_to(stretches, raster, plan) and are_longest_and_in_order(stretches)

    // The stretches cover the rows above.
    invariant cover_up_to(stretches, plan.wall, 0, y)

    // They don't reach this one.
    invariant every stretch in stretches { stretch.y < y }

    for x in 0..area.width {
      invariant are_true_to(stretches, raster, plan) and are_longest_and_in_order(stretches)
      invariant cover_up_to(stretches, plan.wall, x, y)
      invariant every stretch in stretches { stretch.ends_by(x, y) }

      if not plan.wall.is_paintable(x, y) { continue }

      fill: Str = if raster.at(x, y) is some(color) { plan.palette[color].hex } else { gray }
      if edit stretches.last() is some(last) and last.runs_on(x, y, fill) {
        last.width += 1
      } else {
        stretches.push(Stretch { x, y, width: 1, fill })
      }
    }
  }

  Svg { width: area.width, height: area.height, stretches }
}

fn Stretch.runs_on(self, x: Int, y: Int, fill: Str) -> Bool {
  @y == y and @x + @width == x and @fill == fill
}

// Without crispEdges, a browser would blend each rectangle's edges, and seams would show.
pub fn Svg.document(self) -> Text {
  rects = @stretches.map(stretch => stretch.rect())
  document: Html = """
    <svg xmlns="http://www.w3.org/2000/svg" viewBox="0 0 {@width} {@height}" shape-rendering="crispEdges">{rects}</svg>
    """
  document.xml()
}

fn Stretch.rect(self) -> Html {
  """
    <rect x="{@x}" y="{@y}" width="{@width}" height="1" fill="{@fill}"/>
    """
}
