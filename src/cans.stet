// The cans that a shop sells, and the cheapest mix of them.
import json { Json }

const max_can_ml = 20_000
const max_sizes = 5

type CanSize = Int where 50 <= it <= max_can_ml
type Cents = Int where 1 <= it <= 10_000_000

pub data Can is Json { ml: CanSize, price: Cents }

pub type Cans = List<Can>
  where 1 <= it.size <= max_sizes, "must have 1 to 5 sizes",
    has_distinct_sizes(it), "can't have a size twice"

fn has_distinct_sizes(cans: [Can]) -> Bool {
  cans.all(can => cans.count(other => other.ml == can.ml) == 1)
}

pub data Purchase is Json { ml: Int, count: Int }

// Some cans and their totals. `counts` has how many there are of each size, largest first.
type Mix {
  price: Int = 0,
  ml: Int = 0,
  can_count: Int = 0,
  counts: [Int; max_sizes] = [0; max_sizes],
}

spec fn Mix.adds_up(self, sizes: [Can]) -> Bool {
  sizes.size <= max_sizes
    and @counts.all(count => count >= 0)
    and @price == range_list(0, sizes.size).sum(at => @counts[at] * sizes[at].price)
    and @ml == range_list(0, sizes.size).sum(at => @counts[at] * sizes[at].ml)
}

fn Mix.plus(self, sizes: [Can], place: Int) -> Mix {
  claim result.price == @price + sizes[place].price and result.ml == @ml + sizes[place].ml
  claim if @adds_up(sizes) { result.adds_up(sizes) }

  can = sizes[place]
  var counts = copy @counts
  counts[place] += 1
  proof if @adds_up(sizes) {
    places = range_list(0, sizes.size)
    sum_differs_at(
      places,
      place,
      at => counts[at] * sizes[at].price,
      at => @counts[at] * sizes[at].price,
    )
  }

  Mix { price: @price + can.price, ml: @ml + can.ml, can_count: @can_count + 1, counts }
}

// Whether this mix is the better one once it has another can. Most aren't, and needn't be built.
fn Mix.would_beat(self, added: Can, other: Mix) -> Bool {
  (@price + added.price, @ml + added.ml, @can_count + 1) < (other.price, other.ml, other.can_count)
}

// What to buy, largest size first, with its totals.
pub data Basket { cans: List<Purchase>, ml: Int, price: Int }

// All of the cans are on sale, and they come to this price.
pub spec fn are_sold_for(bought: [Purchase], on_sale: [Can], price: Int) -> Bool {
  bought.all(purchase => purchase.count > 0 and on_sale.any(can => can.ml == purchase.ml))
    and price == bought.sum(purchase => purchase.count * price_of(on_sale, purchase.ml))
}

pub spec fn price_of(on_sale: [Can], ml: Int) -> Int {
  on_sale.first_where(can => can.ml == ml)?.price else 0
}

pub spec fn ml_in(bought: [Purchase]) -> Int {
  bought.sum(purchase => purchase.count * purchase.ml)
}

// However the cans on sale are picked, this much paint can't be had for less than this price.
pub spec fn nothing_is_cheaper(on_sale: [Can], wanted_ml: Int, price: Int) -> Bool {
  every picked: List<Can> {
    if picked.all(can => on_sale.has(can)) and picked.sum(can => can.ml) >= wanted_ml {
      picked.sum(can => can.price) >= price
    }
  }
}

// Returns the cheapest cans that hold at least this much, or none if it isn't above 0.
pub fn cheapest(on_sale: Cans, wanted_ml: Int) -> Basket {
  claim result.ml == ml_in(result.cans) and result.ml >= wanted_ml
  claim are_sold_for(result.cans, on_sale, result.price)
  claim nothing_is_cheaper(on_sale, wanted_ml, result.price)

  sizes = on_sale.sorted_by(can => -can.ml)
  mix = best_mix(sizes, wanted_ml)
  var cans = List<Purchase>()
  for place, can in sizes {
    invariant ml_in(cans) == range_list(0, place).sum(at => mix.counts[at] * sizes[at].ml)
    invariant are_sold_for(
      cans,
      on_sale,
      range_list(0, place).sum(at => mix.counts[at] * sizes[at].price),
    )

    prove price_of(on_sale, can.ml) == can.price
    if mix.counts[place] > 0 { cans.push(Purchase { ml: can.ml, count: mix.counts[place] }) }
  }

  Basket { cans, ml: mix.ml, price: mix.price }
}

spec fn Mix.is_cheapest(self, sizes: [Can], wanted_ml: Int) -> Bool {
  @adds_up(sizes) and @ml >= wanted_ml and nothing_is_cheaper(sizes, wanted_ml, @price)
}

// The best mix for an amount is one can plus the best mix for the rest, so this works up through
// every amount. It keeps only those that are within one can of the latest.
fn best_mix(sizes: [Can], wanted_ml: Int) -> Mix {
  require 1 <= sizes.size <= max_sizes
  claim result.is_cheapest(sizes, wanted_ml)

  var best = Mix {}, recent = Deque<Mix>()
  for covered in 0..wanted_ml {
    invariant best.is_cheapest(sizes, covered)
    invariant recent.size == min(covered, max_can_ml) and are_cheapest_below(recent, sizes, covered)

    recent.push_back(best)
    if recent.size > max_can_ml { _ = recent.pop_front() }

    // The best mix for less is still the best, for as long as it's enough.
    if best.ml == covered { best = next_best(sizes, recent, covered + 1) }
  }

  best
}

spec fn are_cheapest_below(recent: Deque<Mix>, sizes: [Can], amount: Int) -> Bool {
  every at in 0..recent.size { recent[at].is_cheapest(sizes, amount - recent.size + at) }
}

// `recent` ends with the best mixes for the amounts just below this one.
fn next_best(sizes: [Can], recent: Deque<Mix>, amount: Int) -> Mix {
  require 1 <= sizes.size <= max_sizes
  proved require amount > 0 and recent.size == min(amount, max_can_ml)
  proved require are_cheapest_below(recent, sizes, amount)
  claim result.is_cheapest(sizes, amount)

  var best = Mix {}
  for place, can in sizes {
    invariant place == 0 or (best.adds_up(sizes) and best.ml >= amount)
    invariant every tried in sizes[..place] {
      nothing_is_cheaper(sizes, amount - tried.ml, best.price - tried.price)
    }

    // The first of equal mixes is kept, and so the one with the most of the larger sizes.
    rest = if can.ml < amount { recent[recent.size - can.ml] } else { Mix {} }
    prove rest.is_cheapest(sizes, amount - can.ml)
    if place == 0 or rest.would_beat(can, best) { best = rest.plus(sizes, place) }
  }

  proof some_can_comes_last(sizes, amount, best.price)
  best
}

// If a price can't be beaten whichever can is picked last, it can't be beaten at all.
proof fn some_can_comes_last(sizes: [Can], amount: Int, price: Int) {
  require amount > 0
  require every last in sizes {
    nothing_is_cheaper(sizes, amount - last.ml, price - last.price)
  }

  claim nothing_is_cheaper(sizes, amount, price)
}
