import random { Rng }
import ./cans { Can }
import ./samples
import ./supplies { ColorSupplies }
import ./geometry { Rect }

test "a pot is rounded up once, for all of an artist's panels" {
  mural = samples.mural_of(samples.plan(3, 1), ["ann", "bo"])
  design = samples.drawn(0, 0, [".........", ".........", "........."])
  supplies = Supplies { ..samples.supplies(), cell_mm: 100, coats: 1, spare_percent: 0 }
  expect kits_for(design, mural, supplies) == [
    Kit { artist: "ann", panels: [0, 2], pots_ml: [23, 0, 0] },
    Kit { artist: "bo", panels: [1], pots_ml: [12, 0, 0] },
  ]
}

test "base coats go under every color, but not on a door" {
  mural =
    samples.mural_of(samples.plan(2, 1, [Rect { x: 5, y: 0, width: 1, height: 3 }]), ["ann", "bo"])
  design = samples.drawn(0, 0, ["rrrrr#", "rrrbb#", "rrrbb#"])
  supplies = Supplies { ..samples.supplies(), cell_mm: 1000, coats: 0, base_coats: 2 }
  expect kits_for(design, mural, supplies).map(kit => kit.pots_ml) == [[2475, 0, 0], [1650, 0, 0]]
}

test "the least speck takes a milliliter, and an exact amount takes no more" {
  expect pot_ml(1, 20, Supplies { ..samples.supplies(), cell_mm: 1 }) == 1
  expect pot_ml(8, 8, samples.supplies()) == 275
}

fn random_design(edit rng: Rng, mural: Mural) -> Raster {
  wall = mural.plan.wall
  colors = List.filled_by(wall.area().width * wall.area().height, _ => u8(rng.below(3)))
  Raster.of(wall.area(), (x, y) => {
    if wall.is_paintable(x, y) { colors[y * wall.area().width + x] } else { none }
  })
}

fn random_supplies(edit rng: Rng) -> Supplies {
  var colors = List<ColorSupplies>()
  for symbol in ["b", ".", "r"] {
    var own = ColorSupplies { symbol, stock_ml: rng.below(2) * rng.below(2000) }
    if rng.below(2) == 0 { own.coats = rng.below(6) }
    if rng.below(2) == 0 { own.coverage = 2 + rng.below(19) }
    if rng.below(2) == 0 {
      own.cans = [Can { ml: 300, price: 5 }, Can { ml: 700, price: 11 }]
    }

    if rng.below(3) > 0 { colors.push(own) }
  }

  Supplies {
    cell_mm: 1 + rng.below(300),
    coats: rng.below(6),
    coverage: 2 + rng.below(19),
    cans: samples.supplies().cans,
    spare_percent: rng.below(51),
    base_coats: rng.below(3),
    colors,
  }
}

// A slow model, which paints the artist's cells one by one, and then fills the pot drop by drop.
fn slow_pot_ml(design: Raster, mural: Mural, supplies: Supplies, artist: Str, color: Int) -> Int {
  var coats: Int = supplies.coats, coverage: Int = supplies.coverage, painted_mm2 = 0
  for own in supplies.colors.filter(own => own.symbol == mural.plan.palette[color].symbol) {
    coats = own.coats else coats
    coverage = own.coverage else coverage
  }

  for panel in mural.panels.filter(panel => panel.artist == artist) {
    area = mural.plan.wall.area_of(panel.slot)
    for y in area.y..area.bottom() {
      for x in area.x..area.right() {
        drawn = design.at(x, y) else continue
        if color == 0 { painted_mm2 += supplies.base_coats * supplies.cell_mm.pow(2) }
        if color == drawn { painted_mm2 += coats * supplies.cell_mm.pow(2) }
      }
    }
  }

  var ml = 0
  while ml * coverage * 1_000_000 * 100 < 1_000 * painted_mm2 * (100 + supplies.spare_percent) {
    ml += 1
  }

  ml
}

test "each pot is the least that covers its artist's cells" (seed: u64) {
  var rng = random.new(seed)
  mural = samples.random_mural(edit rng) else return
  (design, supplies) = (random_design(edit rng, mural), random_supplies(edit rng))
  kits = kits_for(design, mural, supplies)
  expect kits.map(kit => kit.panels[0]).is_sorted()
  expect Set.of(kits.map(kit => kit.artist)).size == kits.size
  expect kits.flat_map(kit => kit.panels).sorted()
    == List.filled_by(mural.panels.size, number => number)
  for kit in kits {
    expect kit.panels.is_sorted()
    expect kit.panels.all(number => mural.panels[number].artist == kit.artist)
    expect kit.pots_ml
      == List.filled_by(3, color => slow_pot_ml(design, mural, supplies, kit.artist, color))
  }
}
