// The pots of paint that each artist needs for their panels.
import ./mural { Mural }
import ./paint
import ./palette { background }
import ./raster { Raster }
import ./supplies { Supplies }

// An artist's panels, and the size of their pot of each color, in the palette's order.
pub data Kit { artist: Text, panels: List<Int>, pots_ml: List<Int> }

// The cells that one panel has of this color, counted once for each coat, with any base coats.
pub spec fn work_in(
  design: Raster,
  mural: Mural,
  supplies: Supplies,
  number: Int,
  color: Int,
) -> Int {
  panel = mural.panels.get(number) else return 0
  symbol = mural.plan.palette.get(color)?.symbol else return 0
  area = mural.plan.wall.area_of(panel.slot)
  paint.cells_of_color_in(design, area, color) * supplies.terms_for(symbol).coats
    + if color == 0 { mural.plan.wall.uncovered_cells(area) * supplies.base_coats } else { 0 }
}

// Whether this much paint covers the cells, with the spare on top. A milliliter covers 1,000 mm²
// for each m² that a liter does.
pub spec fn covers(ml: Int, coated_cells: Int, coverage: Int, supplies: Supplies) -> Bool {
  ml * 1_000 * coverage * 100
    >= coated_cells * supplies.cell_mm * supplies.cell_mm * (100 + supplies.spare_percent)
}

// The pot covers the work in these panels, and a milliliter less wouldn't.
pub spec fn is_just_enough(
  ml: Int,
  panels: [Int],
  color: Int,
  design: Raster,
  mural: Mural,
  supplies: Supplies,
) -> Bool {
  symbol = mural.plan.palette.get(color)?.symbol else return false
  coverage = supplies.terms_for(symbol).coverage
  work = panels.sum(number => work_in(design, mural, supplies, number, color))
  covers(ml, work, coverage, supplies) and not covers(ml - 1, work, coverage, supplies)
}

pub spec fn Kit.is_right(self, design: Raster, mural: Mural, supplies: Supplies) -> Bool {
  mural.are_panels_of(@panels, @artist)
    and @pots_ml.size == mural.plan.palette.size
    and every color, ml in @pots_ml {
      ml >= 0 and is_just_enough(ml, @panels, color, design, mural, supplies)
    }
}

// Returns a kit for each artist, in the order of their lowest panels.
pub fn kits_for(design: Raster, mural: Mural, supplies: Supplies) -> List<Kit> {
  proved require design.fits(mural.plan.wall)
  claim every kit in result { kit.is_right(design, mural, supplies) }
  claim every panel in mural.panels { result.any(kit => kit.artist == panel.artist) }

  Set.of(mural.panels.map(panel => panel.artist))
    .keys()
    .map(artist => kit_of(artist, design, mural, supplies))
}

fn kit_of(artist: Str, design: Raster, mural: Mural, supplies: Supplies) -> Kit {
  proved require design.fits(mural.plan.wall)
  claim result.artist == artist and result.is_right(design, mural, supplies)

  panels = mural.panels_of(artist)
  palette = mural.plan.palette
  var work = List.filled(palette.size, 0)
  for done, number in panels {
    invariant work.size == palette.size and every color, cells in work {
      cells >= 0
        and cells == panels[..done].sum(earlier => work_in(design, mural, supplies, earlier, color))
    }

    added = coated_cells(design, mural, supplies, number)
    work = List.filled_by(palette.size, color => work[color] + added[color])
  }

  pots_ml = List.filled_by(palette.size, color => {
    pot_ml(work[color], supplies.terms_for(palette[color].symbol).coverage, supplies)
  })

  Kit { artist, panels, pots_ml }
}

fn coated_cells(design: Raster, mural: Mural, supplies: Supplies, number: Int) -> List<Int> {
  proved require design.fits(mural.plan.wall)
  claim result.size == mural.plan.palette.size
  claim every color, cells in result {
    cells >= 0 and cells == work_in(design, mural, supplies, number, color)
  }

  plan = mural.plan
  counts = paint.count_in(design, plan.wall.area_of(mural.panels[number].slot), plan)
  List.filled_by(counts.size, color => {
    base = if color == background { counts.sum() * supplies.base_coats } else { 0 }
    counts[color] * supplies.terms_for(plan.palette[color].symbol).coats + base
  })
}

fn pot_ml(cells: Size, coverage: Int, supplies: Supplies) -> Int {
  require coverage > 0
  claim result >= 0
  claim covers(result, cells, coverage, supplies)
    and not covers(result - 1, cells, coverage, supplies)

  area_mm2 = cells * supplies.cell_mm * supplies.cell_mm
  (area_mm2 * (100 + supplies.spare_percent)).ceil_div(1_000 * coverage * 100)
}
