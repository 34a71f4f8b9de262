import ./worlds { World, random_world, stocked_world }

fn guess(world: World) -> List<Size>? {
  demand = world.demand()
  Guesser(demand).fit(demand, demand.no_purchases(), 30_000)
}

test "a guess agrees with trying every choice" (seed: u64) {
  world = random_world(seed)
  expect (guess(world) is not none) == world.is_possible()
}

test "no need of a guess could go back to an earlier way" (seed: u64) {
  world = stocked_world(seed, named: 3)
  picks = guess(world) else panic("there's some to spare")
  expect world.allows(picks)
  for at, pick in picks {
    for earlier in 0..pick {
      expect not world.allows(picks[..at] + [earlier] + picks[at + 1..])
    }
  }
}

test "a guess doesn't go round in circles where the best move undoes the last" {
  expect guess(stocked_world(10227319732676501435, named: 3)) is not none
}
