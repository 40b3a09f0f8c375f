import random

fn shelf(offers: [(Int, Int)]) -> Cans { offers.map(((ml, price)) => Can { ml, price }) }

// The cans to buy, as in "1x750 2x250".
fn bought(offers: [(Int, Int)], wanted_ml: Int) -> Text {
  cheapest(shelf(offers), wanted_ml).cans.map(can => "{can.count}x{can.ml}").join(" ")
}

expect cheapest(shelf([(250, 600)]), 0) == Basket { cans: [], ml: 0, price: 0 }
expect bought([(250, 600), (750, 1400), (2500, 3500)], 1238) == "1x750 2x250"
expect bought([(250, 600), (750, 1400), (2500, 3500)], 2201) == "1x2500"

test "a larger can is bought for a drop if it costs less" {
  expect bought([(50, 900), (20_000, 899)], 1) == "1x20000"
}

test "ties go to the least paint, the fewest cans and then the larger sizes" {
  expect bought([(700, 900), (600, 900)], 600) == "1x600"
  expect bought([(100, 100), (300, 300), (400, 400)], 600) == "2x300"
  expect bought([(200, 200), (300, 300), (400, 400)], 600) == "1x400 1x200"
}

// Every way to have just enough: any counts of the larger sizes, topped up with the smallest.
fn all_counts(sizes: [Can], wanted_ml: Int) -> List<List<Int>> {
  most = max(wanted_ml, 0).ceil_div(sizes[0].ml)
  if sizes.size == 1 { return [[most]] }

  var ways = List<List<Int>>()
  for count in 0..=most {
    for rest in all_counts(sizes[1..], wanted_ml - count * sizes[0].ml) {
      ways.push([count] + rest)
    }
  }

  ways
}

// A slow model, which ranks every mix.
fn cheapest_by_trying_all(on_sale: [Can], wanted_ml: Int) -> Basket {
  sizes = on_sale.sorted_by(can => can.ml).reversed()
  ranks = all_counts(sizes, wanted_ml).map(counts => {
    price = List.filled_by(sizes.size, at => counts[at] * sizes[at].price).sum()
    ml = List.filled_by(sizes.size, at => counts[at] * sizes[at].ml).sum()
    (price, ml, counts.sum(), counts.map(count => -count))
  })

  (price, ml, _, negated) = ranks.sorted()[0]
  cans = List.filled_by(sizes.size, at => Purchase { ml: sizes[at].ml, count: -negated[at] })
  Basket { cans: cans.filter(can => can.count != 0), ml, price }
}

// Sizes come in steps, and prices are nearly in proportion, so that ties are common. With the
// largest step, the amount wanted is several times what `best_mix` keeps.
test "the mix is the best of all that are enough" (seed: u64) {
  var rng = random.new(seed), multiples = List.filled_by(8, at => at + 1)
  rng.shuffle(edit multiples)
  step = [50, 51, 333, 2500][rng.below(4)]
  offers = multiples[..1 + rng.below(5)].map(multiple => {
    (multiple * step, 2 * multiple + [0, 0, 0, -1, 1, 5][rng.below(6)])
  })

  wanted_ml = rng.below(25) * step + [0, 1, rng.below(step)][rng.below(3)]
  expect cheapest(shelf(offers), wanted_ml) == cheapest_by_trying_all(shelf(offers), wanted_ml)
}

test "the mix is the best for any sizes and prices" (on_sale: Cans, seed: u64) {
  var rng = random.new(seed)
  wanted_ml = rng.below(12 * on_sale.sorted_by(can => can.ml)[0].ml)
  expect cheapest(on_sale, wanted_ml) == cheapest_by_trying_all(on_sale, wanted_ml)
}
