import random
import ./worlds { World, random_needs, random_world, shelf_count, shelf_number, small }

fn newly_possible(meals: [World], shelf: Size, units: Int) -> List<Size> {
  List<Size>.filled_by(meals.size, at => at).filter(at => {
    not meals[at].is_possible() and meals[at].after_buying(shelf, units).is_possible()
  })
}

test "the best purchase keeps its promise, and no other does better" (seed: u64) {
  var rng = random.new(seed)
  stock = List<Size>.filled_by(shelf_count, _ => rng.below(9))
  meals = List.filled_by(rng.below(6), _ => World { stock, needs: random_needs(edit rng, 4) })
  found = meals.map(meal => {
    var effort = Effort { steps_left: 1_000_000 }
    remedies_of(meal.demand(), edit effort)
  })

  expect found.all(meal => meal.is_complete)
  counts = List.filled_by(shelf_count, shelf => newly_possible(meals, shelf, 1_000).size)
  best = best_of(found) else {
    expect counts.max() == 0
    return
  }

  (shelf, units) = (shelf_number(best.purchase.shelf), small(best.purchase.amount))
  expect best.meals == newly_possible(meals, shelf, units)
  expect best.meals.size == counts.max() and counts.find(best.meals.size) == shelf
  expect newly_possible(meals, shelf, units - 1).size < best.meals.size
}

test "remedies that were cut short say so, and still work" (seed: u64, steps: u8) {
  world = random_world(seed)
  var little = Effort { steps_left: steps }, ample = Effort { steps_left: 1_000_000 }
  found = remedies_of(world.demand(), edit little)
  expect not found.is_complete or found == remedies_of(world.demand(), edit ample)
  for purchase in found.purchases {
    expect not world.is_possible()
    expect world.after_buying(shelf_number(purchase.shelf), small(purchase.amount)).is_possible()
  }
}
