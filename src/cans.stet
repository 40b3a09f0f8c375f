// The cans that a shop sells.
import json { Json }

const max_can_ml = 20_000
const max_sizes = 5

type CanSize = Int where 50 <= it <= max_can_ml
type Cents = Int where 1 <= it <= 10_000_000

pub data Can is Json { ml: CanSize, price: Cents }

pub type Cans = List<Can>
  where 1 <= it.size <= max_sizes, "must have 1 to 5 sizes",
    has_distinct_sizes(it), "can't have a size twice"

fn has_distinct_sizes(cans: [Can]) -> Bool {
  cans.all(can => cans.count(other => other.ml == can.ml) == 1)
}
