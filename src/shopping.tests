import random
import ./worlds {
  Use, World, crowded_world, either, random_world, shelf_count, shelf_number, small, stocked_world,
}

fn after_shopping(world: World, demand: Demand, bought: [Nat]) -> World {
  var after = copy world
  for at, supply in demand.supplies {
    after = after.after_buying(shelf_number(supply.shelf), small(bought[at]))
  }

  after
}

fn is_least(after: World, demand: Demand, bought: [Nat]) -> Bool {
  every at, supply in demand.supplies {
    bought[at].is_zero() or not after.after_buying(shelf_number(supply.shelf), -1).is_possible()
  }
}

test "a shopping plan is enough, and one unit less of anything isn't" (seed: u64) {
  world = random_world(seed)
  demand = world.demand()
  plan = shopping_plan(demand, 1_000_000)
  after = after_shopping(world, demand, plan.bought)
  expect plan.is_least and after.allows(plan.picks)
  expect not after.has_needless_replacement(plan.picks)
  expect plan.bought.all(amount => amount.is_zero()) == world.is_possible()
  expect is_least(after, demand, plan.bought)
}

test "a shopping plan is enough even if its search is cut short" (seed: u64, steps: u8) {
  world = random_world(seed)
  demand = world.demand()
  plan = shopping_plan(demand, steps)
  after = after_shopping(world, demand, plan.bought)
  expect after.allows(plan.picks) and not after.has_needless_replacement(plan.picks)
  expect not plan.is_least or is_least(after, demand, plan.bought)
  for at, lacking in demand.shortfall(demand.as_written()) {
    expect small(plan.bought[at]) <= small(lacking)
  }
}

test "once a plan is bought, asking again finds nothing to buy, however few the steps" (seed: u64) {
  world = crowded_world(seed)
  demand = world.demand()
  for steps in [0, 500, 1_000, 2_000, 4_000, 8_000, 16_000, 64_000, 256_000] {
    after = after_shopping(world, demand, shopping_plan(demand, steps).bought)
    again = shopping_plan(after.demand(), steps)
    expect again.bought.all(amount => amount.is_zero()) and again.is_least
  }
}

// With the sure needs met by their sure ways, the plan would still need all that it buys.
fn expect_nothing_for_sure_needs(world: World, sure: Map<Size, Size>, steps: Size) {
  demand = world.demand()
  plan = shopping_plan(demand, steps)
  after = after_shopping(world, demand, plan.bought)
  expect after.allows(plan.picks) and not after.has_needless_replacement(plan.picks)

  picks = List<Size>.filled_by(plan.picks.size, at => sure.get(at) else plan.picks[at])
  for at, supply in demand.supplies {
    if plan.bought[at].is_zero() { continue }
    expect not after.after_buying(shelf_number(supply.shelf), -1).allows(picks)
  }

  expect shopping_plan(after.demand(), steps).bought.all(amount => amount.is_zero())
}

test "nothing is bought for a need that's sure to be covered, however few the steps" (seed: u64) {
  var world = random_world(seed)
  world.stock[Int(seed % shelf_count)] += 12  // Few needs would be sure without this.
  sure = world.sure_ways()
  for steps in [0, 20, 50, 100, 200, 400, 800, 8_000] {
    expect_nothing_for_sure_needs(world, sure, steps)
  }
}

test "nor is it among needs that are too hard to settle, with no stock to spare" (seed: u64) {
  var world = crowded_world(seed), sure = Map<Size, Size>(), rng = random.new(seed)
  world.stock.push(0)
  for edit need in world.needs {
    if rng.below(3) > 0 { continue }
    thirds: Size = 1 + rng.below(9)
    need.push([Use { shelf: 6, thirds }])
    world.stock[6] += thirds
  }

  for at, need in world.needs {
    if need.size == 4 { sure[at] = 3 }
  }

  for steps in [0, 500, 2_000, 8_000, 32_000, 128_000] {
    expect_nothing_for_sure_needs(world, sure, steps)
  }
}

// The next two know their answers, so they hold whether or not a plan says that it's the least.
const steps_for_a_long_list = 3_000_000

test "a long list that the pantry covers with some to spare has nothing to buy" (seed: u64) {
  plan = shopping_plan(stocked_world(seed, named: 3).demand(), steps_for_a_long_list)
  expect plan.bought.all(amount => amount.is_zero())
}

test "a long list buys no more than was taken from a pantry that covered it" (seed: u64) {
  var world = stocked_world(seed, named: 1)
  taken = replace(edit world.stock[0], 0)
  demand = world.demand()
  plan = shopping_plan(demand, steps_for_a_long_list)
  after = after_shopping(world, demand, plan.bought)
  expect after.stock[0] < taken + 3 and after.stock[1..] == world.stock[1..]
  expect after.allows(plan.picks) and not after.has_needless_replacement(plan.picks)
}

test "a hard amount gets the steps that the easy ones didn't need" {
  // Even amounts can't fill the first two stocks, and the other 30 are simply missing.
  hard = List.filled(12, either(0, 1, 2))
  easy = List<List<List<Use>>>.filled_by(30, at => [[Use { shelf: 2 + at, thirds: 3 }]])
  world = World { stock: [13, 11], needs: hard + easy }
  expect shopping_plan(world.demand(), 30_000).is_least
}
