// What an order needs to know beyond the design: the wall's scale, and the paint that's to be had.
import error
import json { Json }
import ./cans { Cans }
import ./mural { Plan }
import ./refusal { Refusal }

const max_wall_mm2 = 1_000 * 1_000_000

type CellSide = Int where 1 <= it <= 1_000
type Coats = Int where 0 <= it <= 5
type BaseCoats = Int where 0 <= it <= 2
type Coverage = Int where 2 <= it <= 20  // The square meters that a liter covers once.
type SparePercent = Int where 0 <= it <= 50
type Stock = Int where 0 <= it <= 1_000_000

// Where one color differs from the rest.
pub data ColorSupplies is Json {
  symbol: Text,
  coats: Coats? = none,
  coverage: Coverage? = none,
  cans: Cans? = none,
  stock_ml: Stock = 0,
}

pub data Supplies is Json {
  cell_mm: CellSide,
  coats: Coats,
  coverage: Coverage,
  cans: Cans,
  spare_percent: SparePercent = 0,
  base_coats: BaseCoats = 0,  // Coats of the background over every paintable cell.
  colors: List<ColorSupplies> = [],
}

// All that applies to one color.
pub data Terms { coats: Coats, coverage: Coverage, cans: Cans, stock_ml: Stock }

pub fn Supplies.terms_for(self, symbol: Str) -> Terms {
  own = @colors.first_where(color => color.symbol == symbol)
  Terms {
    coats: own?.coats else @coats,
    coverage: own?.coverage else @coverage,
    cans: own?.cans else @cans,
    stock_ml: own?.stock_ml else 0,
  }
}

// Refuses supplies that don't suit the plan's palette or its wall.
pub fn Supplies.check_against(self, plan: Plan) {
  for at, color in @colors {
    field = "colors[{at}].symbol"
    if not plan.palette.any(paint => paint.symbol == color.symbol) {
      fail error.with_field(Refusal.unknown_color.error(), field)
    }

    if @colors[..at].any(earlier => earlier.symbol == color.symbol) {
      fail error.with_field(Refusal.repeated_color.error(), field)
    }
  }

  if plan.wall.paintable_cells(plan.wall.area()) * @cell_mm * @cell_mm > max_wall_mm2 {
    fail error.with_field(Refusal.wall_too_large.error(), "cell_mm")
  }
}
