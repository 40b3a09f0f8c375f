// The paint order: what to buy of each color, and what goes into each artist's pots.
import json { Json }
import server/members { Members }
import ./cans { Purchase }
import ./mural { Mural }
import ./paint
import ./palette { Paint, Palette }
import ./pots { Kit }
import ./raster { Raster }
import ./supplies { Supplies, Terms }

pub data ColorOrder {
  symbol: Text,
  name: Text,
  hex: Text,
  cells: Int,
  needed_ml: Int,
  stock_ml: Int,
  cans: List<Purchase>,
  price: Int,
  left_ml: Int,
}

pub data Pot { symbol: Text, ml: Int }

// The name is null once they've deleted their account.
pub data ArtistOrder { name: Text?, panels: List<Int>, pots: List<Pot> }
pub ArtistOrder is Json { writes_null = true }

pub data Order is Json { colors: List<ColorOrder>, total_price: Int, artists: List<ArtistOrder> }

pub spec fn ArtistOrder.ml_of(self, symbol: Str) -> Int {
  @pots.sum(pot => if pot.symbol == symbol { pot.ml } else { 0 })
}

// Each panel's artist has an entry with just their panels, and just enough of each color for them.
pub spec fn Order.has_enough_in_each_pot(
  self,
  design: Raster,
  mural: Mural,
  supplies: Supplies,
) -> Bool {
  every panel in mural.panels {
    any entry in @artists {
      mural.are_panels_of(entry.panels, panel.artist)
        and every color, paint_used in mural.plan.palette {
          pots.is_just_enough(
            entry.ml_of(paint_used.symbol),
            entry.panels,
            color,
            design,
            mural,
            supplies,
          )
        }
    }
  }
}

// Each color is bought for exactly its pots.
pub spec fn Order.fills_the_pots(self, palette: [Paint], supplies: Supplies) -> Bool {
  @colors.size == palette.size and every at, color in @colors {
    color.symbol == palette[at].symbol
      and color.needed_ml == @artists.sum(entry => entry.ml_of(color.symbol))
      and color.is_well_bought(supplies.terms_for(color.symbol))
  }
}

// The stock and the cans add up to what's needed and what's left, and no cheaper cans would do.
pub spec fn ColorOrder.is_well_bought(self, terms: Terms) -> Bool {
  @stock_ml == terms.stock_ml
    and @left_ml >= 0
    and @stock_ml + cans.ml_in(@cans) == @needed_ml + @left_ml
    and cans.are_sold_for(@cans, terms.cans, @price)
    and cans.nothing_is_cheaper(terms.cans, @needed_ml - @stock_ml, @price)
}

pub fn work_out(design: Raster, mural: Mural, supplies: Supplies, people: Members) -> Order {
  proved require design.fits(mural.plan.wall)
  claim result.has_enough_in_each_pot(design, mural, supplies)
  claim result.fills_the_pots(mural.plan.palette, supplies)
  claim result.total_price == result.colors.sum(color => color.price)
  claim every at, color in result.colors { color.cells == paint.cells_of_color(design, at) }

  palette = mural.plan.palette
  counts = paint.count(design, mural.plan)
  kits = pots.kits_for(design, mural, supplies)
  artists = kits.map(kit => describe(kit, palette, people))
  colors = List.filled_by(palette.size, color => {
    needed_ml = kits.sum(kit => kit.pots_ml[color])
    prove needed_ml == artists.sum(entry => entry.ml_of(palette[color].symbol))
    buy(palette[color], counts[color], needed_ml, supplies.terms_for(palette[color].symbol))
  })

  Order { colors, total_price: colors.sum(color => color.price), artists }
}

fn buy(color: Paint, cells: Int, needed_ml: Int, terms: Terms) -> ColorOrder {
  claim result.symbol == color.symbol and result.cells == cells and result.needed_ml == needed_ml
  claim result.is_well_bought(terms)

  Paint { symbol, name, hex } = color
  basket = cans.cheapest(terms.cans, needed_ml - terms.stock_ml)
  ColorOrder {
    symbol,
    name,
    hex,
    cells,
    needed_ml,
    stock_ml: terms.stock_ml,
    cans: basket.cans,
    price: basket.price,
    left_ml: terms.stock_ml + basket.ml - needed_ml,
  }
}

fn describe(kit: Kit, palette: Palette, people: Members) -> ArtistOrder {
  proved require kit.pots_ml.size == palette.size and kit.pots_ml.all(ml => ml >= 0)
  claim result.panels == kit.panels
  claim every color, ml in kit.pots_ml { result.ml_of(palette[color].symbol) == ml }

  var entry = ArtistOrder { name: people.get(kit.artist)?.name, panels: kit.panels, pots: [] }
  for color, ml in kit.pots_ml {
    invariant entry.panels == kit.panels and every other in 0..palette.size {
      entry.ml_of(palette[other].symbol) == if other < color { kit.pots_ml[other] } else { 0 }
    }

    if ml > 0 { entry.pots.push(Pot { symbol: palette[color].symbol, ml }) }
  }

  entry
}
