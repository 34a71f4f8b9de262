import ./worlds { World, either, random_world, shelf_count, shelf_number }

fn fit_stock(demand: Demand, steps: Int = 1_000_000) -> Fit {
  var effort = Effort { steps_left: steps }
  fit(demand, demand.no_purchases(), edit effort)
}

test "the search agrees with trying every choice" (seed: u64) {
  world = random_world(seed)
  demand = world.demand()
  match fit_stock(demand) {
    :found(picks) => expect world.allows(picks) and not world.has_needless_replacement(picks)
    :undecided => expect false
    :impossible(blockers) => {
      var flush = copy world
      for shelf in 0..shelf_count {
        if not blockers.any(at => shelf_number(demand.supplies[at].shelf) == shelf) {
          flush = flush.after_buying(shelf, 1_000)
        }
      }

      expect not world.is_possible() and not flush.is_possible()
    }
  }
}

test "a dead end doesn't make it retry the needs that have nothing to do with it" {
  needs = List.filled(37, either(0, 1, 1)) + List.filled(3, either(2, 3, 2))
  expect fit_stock(World { stock: [99, 99, 3, 3], needs }.demand(), steps: 500) is :impossible(_)
}

test "a search that runs out of steps doesn't call the meal impossible" {
  // Even amounts can't fill two odd stocks, but only trying them all shows that.
  world = World { stock: [41, 39], needs: List.filled(40, either(0, 1, 2)) }
  expect fit_stock(world.demand(), steps: 10_000) is :undecided
}

test "a need that others leave with no choice is met before those that have one" {
  // The first 40 can't be settled in these steps. The last three can't all be met, which shows only
  // once the outer two have taken what they must.
  hard = List.filled(40, either(0, 1, 2))
  needs = hard + [either(2, 3, 1), either(3, 4, 1), either(4, 5, 1)]
  world = World { stock: [41, 39, 0, 1, 1, 0], needs }
  expect fit_stock(world.demand(), steps: 500) is :impossible(_)
}

test "an ingredient's largest needs are given their places first" {
  needs = List.filled(20, either(0, 1, 1)) + List.filled(2, either(0, 1, 30))
  world = World { stock: [40, 40], needs }
  expect fit_stock(world.demand(), steps: 500) is :found(_)
}
