// The cans that a shop sells, and the cheapest mix of them.
import json { Json }

const max_can_ml = 20_000
const max_sizes = 5

type CanSize = Int where 50 <= it <= max_can_ml
type Cents = Int where 1 <= it <= 10_000_000

pub data Can is Json { ml: CanSize, price: Cents }

pub type Cans = List<Can>
  where 1 <= it.size <= max_sizes, "must have 1 to 5 sizes",
    has_distinct_sizes(it), "can't have a size twice"

fn has_distinct_sizes(cans: [Can]) -> Bool {
  cans.all(can => cans.count(other => other.ml == can.ml) == 1)
}

pub data Purchase is Json { ml: Int, count: Int }

// Some cans and their totals. `counts` has how many there are of each size, largest first.
type Mix {
  price: Int = 0,
  ml: Int = 0,
  can_count: Int = 0,
  counts: [Int; max_sizes] = [0; max_sizes],
}

fn Mix.plus(self, can: Can, place: Int) -> Mix {
  var counts = copy @counts
  counts[place] += 1
  Mix { price: @price + can.price, ml: @ml + can.ml, can_count: @can_count + 1, counts }
}

// Whether this mix is the better one once it has another can. Most aren't, and needn't be built.
fn Mix.would_beat(self, added: Can, other: Mix) -> Bool {
  (@price + added.price, @ml + added.ml, @can_count + 1) < (other.price, other.ml, other.can_count)
}

// What to buy, largest size first, with its totals.
pub data Basket { cans: List<Purchase>, ml: Int, price: Int }

// Returns the cheapest cans that hold at least this much.
pub fn cheapest(on_sale: Cans, wanted_ml: Int) -> Basket {
  sizes = on_sale.sorted_by(can => -can.ml)
  mix = best_mix(sizes, wanted_ml)
  purchases = List.filled_by(sizes.size, at => Purchase { ml: sizes[at].ml, count: mix.counts[at] })
  Basket { cans: purchases.filter(purchase => purchase.count > 0), ml: mix.ml, price: mix.price }
}

// The best mix for an amount is one can plus the best mix for the rest, so this works up through
// every amount. It keeps only those that are within one can of the latest.
fn best_mix(sizes: [Can], wanted_ml: Int) -> Mix {
  var best = Mix {}, recent = Deque<Mix>()
  for amount in 1..=wanted_ml {
    recent.push_back(best)
    if recent.size > max_can_ml { _ = recent.pop_front() }

    // The best mix for less is still the best, for as long as it's enough.
    if best.ml >= amount { continue }

    // The first of equal mixes is kept, and so the one with the most of the larger sizes.
    for place, can in sizes {
      rest = if can.ml < amount { recent[recent.size - can.ml] } else { Mix {} }
      if place == 0 or rest.would_beat(can, best) { best = rest.plus(can, place) }
    }
  }

  best
}
