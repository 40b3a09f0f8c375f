import random
import ./geometry { Rect }
import ./palette { Color, Paint }
import ./samples { drawn }

// The same plan, with other hexes for its three colors.
fn with_hexes(plan: Plan, hexes: [Str]) -> Plan {
  Plan { ..plan, palette: List.filled_by(3, at => Paint { ..plan.palette[at], hex: hexes[at] }) }
}

test "the document holds only rectangles, which stop at a window" {
  plan = samples.plan(2, 1, [Rect { x: 2, y: 1, width: 1, height: 1 }])
  expect Svg.of(drawn(0, 0, ["......", "rr#rbb", "??????"]), plan).document()
    == `<svg xmlns="http://www.w3.org/2000/svg" viewBox="0 0 6 3" shape-rendering="crispEdges">`
      + `<rect x="0" y="0" width="6" height="1" fill="#f4efe6"/>`
      + `<rect x="0" y="1" width="2" height="1" fill="#d1495b"/>`
      + `<rect x="3" y="1" width="1" height="1" fill="#d1495b"/>`
      + `<rect x="4" y="1" width="2" height="1" fill="#00798c"/>`
      + `<rect x="0" y="2" width="6" height="1" fill="#cccccc"/></svg>`
}

test "a stretch runs on while its fill is written the same, even into the gray" {
  raster = drawn(0, 0, [".rb???", "??????", "??????"])
  svg = Svg.of(raster, with_hexes(samples.plan(2, 1), ["#CCCCCC", "#cccccc", "#cccccc"]))
  expect svg.stretches.filter(stretch => stretch.y == 0) == [
    Stretch { x: 0, y: 0, width: 1, fill: "#CCCCCC" },
    Stretch { x: 1, y: 0, width: 5, fill: "#cccccc" },
  ]
}

test "a stretch doesn't step down to the next row between two doors" {
  doors: List<Rect> = [
    Rect { x: 3, y: 0, width: 3, height: 1 },
    Rect { x: 0, y: 1, width: 3, height: 2 },
  ]
  svg = Svg.of(drawn(0, 0, ["...###", "###...", "###..."]), samples.plan(2, 1, doors))
  expect svg.stretches.map(stretch => (stretch.x, stretch.y, stretch.width))
    == [(0, 0, 3), (3, 1, 3), (3, 2, 3)]
}

// A slow model, which tries every part of a row, and keeps those of one fill that can't grow.
fn model_stretches(fills: Map<(Int, Int), Text>, area: Rect) -> List<Stretch> {
  var stretches = List<Stretch>()
  for y in 0..area.height {
    for x in 0..area.width {
      fill = fills.get((x, y)) else continue
      for end in x + 1..=area.width {
        is_even = List.filled_by(end - x, at => fills.get((x + at, y)) == fill).all(same => same)
        if is_even and fills.get((x - 1, y)) != fill and fills.get((end, y)) != fill {
          stretches.push(Stretch { x, y, width: end - x, fill })
        }
      }
    }
  }

  stretches
}

test "the stretches match a slow model, in order" (seed: u64) {
  var rng = random.new(seed)
  wall = samples.random_mural(edit rng)?.plan.wall else return
  area = wall.area()
  hexes = List.filled_by(3, _ => ["#cccccc", "#CCCCCC", "#00798c"][rng.below(3)])

  var colors = Map<(Int, Int), Color>(), fills = Map<(Int, Int), Text>()
  for y in 0..area.height {
    for x in 0..area.width {
      if wall.openings.any(opening => opening.has(x, y)) { continue }

      choice = rng.below(4)
      if choice < 3 { colors[(x, y)] = u8(choice) }
      fills[(x, y)] = if choice < 3 { hexes[choice] } else { "#cccccc" }
    }
  }

  plan = with_hexes(samples.plan_on(wall), hexes)
  svg = Svg.of(Raster.of(area, (x, y) => colors.get((x, y))), plan)
  expect svg.stretches == model_stretches(fills, area)
  expect svg.width == area.width and svg.height == area.height
}
