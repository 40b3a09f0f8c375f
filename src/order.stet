// The paint order: what to buy of each color, and what goes into each artist's pots.
import json { Json }
import server/members { Members }
import ./cans { Purchase }
import ./mural { Mural }
import ./paint
import ./palette { Paint }
import ./picture { Picture }
import ./pots { Share }
import ./supplies { Supplies, Terms }

pub data ColorOrder {
  symbol: Text,
  name: Text,
  hex: Text,
  cells: Int,
  needed_ml: Int,
  stock_ml: Int,
  cans: List<Purchase>,
  price: Int,
  left_ml: Int,
}

pub data Pot { symbol: Text, ml: Int }

// The name is null once they've deleted their account.
pub data ArtistOrder { name: Text?, panels: List<Int>, pots: List<Pot> }
pub ArtistOrder is Json { writes_null = true }

pub data Order is Json { colors: List<ColorOrder>, total_price: Int, artists: List<ArtistOrder> }

pub fn work_out(design: Picture, mural: Mural, supplies: Supplies, people: Members) -> Order {
  proved require design.fits(mural.plan.wall)

  palette = mural.plan.palette
  counts = paint.count(design, mural.plan)
  shares = pots.share_out(design, mural, supplies)
  colors = List.filled_by(palette.size, color => {
    needed_ml = shares.sum(share => share.pots_ml[color])
    buy(palette[color], counts[color], needed_ml, supplies.terms_for(palette[color].symbol))
  })

  Order {
    colors,
    total_price: colors.sum(color => color.price),
    artists: shares.map(share => describe(share, palette, people)),
  }
}

fn buy(color: Paint, cells: Int, needed_ml: Int, terms: Terms) -> ColorOrder {
  Paint { symbol, name, hex } = color
  basket = cans.cheapest(terms.cans, max(needed_ml - terms.stock_ml, 0))
  ColorOrder {
    symbol,
    name,
    hex,
    cells,
    needed_ml,
    stock_ml: terms.stock_ml,
    cans: basket.cans,
    price: basket.price,
    left_ml: terms.stock_ml + basket.ml - needed_ml,
  }
}

fn describe(share: Share, palette: [Paint], people: Members) -> ArtistOrder {
  all_pots = List.filled_by(palette.size, color => {
    Pot { symbol: palette[color].symbol, ml: share.pots_ml[color] }
  })

  ArtistOrder {
    name: people.get(share.artist)?.name,
    panels: share.panels,
    pots: all_pots.filter(pot => pot.ml > 0),
  }
}
