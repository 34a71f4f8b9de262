import ./worlds { Use, World, random_world, shelf_number, small }

fn after_shopping(world: World, demand: Demand, bought: [Nat]) -> World {
  var after = copy world
  for at, supply in demand.supplies {
    after = after.after_buying(shelf_number(supply.shelf), small(bought[at]))
  }

  after
}

test "a shopping plan is enough, and one unit less of anything isn't" (seed: u64) {
  world = random_world(seed)
  demand = world.demand()
  plan = shopping_plan(demand, 1_000_000)
  after = after_shopping(world, demand, plan.bought)
  expect plan.is_least and after.allows(plan.picks)
  expect not after.has_needless_replacement(plan.picks)
  expect plan.bought.all(amount => amount.is_zero()) == world.is_possible()
  for at, supply in demand.supplies {
    if plan.bought[at].is_zero() { continue }
    expect not after.after_buying(shelf_number(supply.shelf), -1).is_possible()
  }
}

test "a shopping plan is enough even if its search is cut short" (seed: u64, steps: u8) {
  world = random_world(seed)
  demand = world.demand()
  plan = shopping_plan(demand, steps)
  expect after_shopping(world, demand, plan.bought).allows(plan.picks)
  expect not plan.is_least or plan == shopping_plan(demand, 1_000_000)
}
