import ./worlds { Use, World, random_world, shelf_count, shelf_number }

fn fit_stock(demand: Demand, steps: Int = 1_000_000) -> Fit {
  var effort = Effort { steps_left: steps }
  fit(demand, demand.no_purchases(), edit effort)
}

test "the search agrees with trying every choice" (seed: u64) {
  world = random_world(seed)
  demand = world.demand()
  match fit_stock(demand) {
    :found(picks) => expect world.allows(picks) and not world.has_needless_replacement(picks)
    :undecided => expect false
    :impossible(blockers) => {
      var flush = copy world
      for shelf in 0..shelf_count {
        if not blockers.any(at => shelf_number(demand.supplies[at].shelf) == shelf) {
          flush = flush.after_buying(shelf, 1_000)
        }
      }

      expect not world.is_possible() and not flush.is_possible()
    }
  }
}

fn either(first: Size, second: Size, thirds: Size) -> List<List<Use>> {
  [[Use { shelf: first, thirds }], [Use { shelf: second, thirds }]]
}

test "a dead end doesn't make it retry the needs that have nothing to do with it" {
  needs = List.filled(37, either(0, 1, 1)) + List.filled(3, either(2, 3, 2))
  expect fit_stock(World { stock: [99, 99, 3, 3], needs }.demand(), steps: 500) is :impossible(_)
}

test "a search that runs out of steps doesn't call the meal impossible" {
  // Even amounts can't fill two odd stocks, but only trying them all shows that.
  world = World { stock: [41, 39], needs: List.filled(40, either(0, 1, 2)) }
  expect fit_stock(world.demand(), steps: 10_000) is :undecided
}
