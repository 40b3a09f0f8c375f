// Each artist's share of the wall, and the pots of paint that it takes.
import ./mural { Mural }
import ./paint
import ./palette { background }
import ./picture { Picture }
import ./supplies { Supplies, Terms }

// An artist's panels, and the size of their pot of each color, in the palette's order.
pub data Share { artist: Text, panels: List<Int>, pots_ml: List<Int> }

// Returns the shares in the order of their lowest panels.
pub fn share_out(design: Picture, mural: Mural, supplies: Supplies) -> List<Share> {
  plan = mural.plan
  terms = plan.palette.map(color => supplies.terms_for(color.symbol))
  counts = mural.panels.map(panel => {
    paint.count(Picture.of(plan.wall.area_of(panel.slot), (x, y) => design.at(x, y)), plan)
  })

  Set.of(mural.panels.map(panel => panel.artist)).keys().map(artist => {
    panels = mural.panels_of(artist)
    cells = List.filled_by(terms.size, color => panels.sum(number => counts[number][color]))
    Share { artist, panels, pots_ml: fill_pots(cells, terms, supplies) }
  })
}

// `cells` is how many the artist has of each color.
fn fill_pots(cells: [Int], terms: [Terms], supplies: Supplies) -> List<Int> {
  List.filled_by(cells.size, color => {
    base = if color == background { cells.sum() * supplies.base_coats } else { 0 }
    pot_ml(cells[color] * terms[color].coats + base, terms[color].coverage, supplies)
  })
}

// A cell counts once for each coat. A milliliter covers 1,000 mm² for each m² that a liter does.
fn pot_ml(coated_cells: Int, coverage: Int, supplies: Supplies) -> Int {
  area_mm2 = coated_cells * supplies.cell_mm * supplies.cell_mm
  (area_mm2 * (100 + supplies.spare_percent)).ceil_div(1_000 * coverage * 100)
}
