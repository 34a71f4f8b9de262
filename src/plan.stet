// A plan says how to meet each need, and what to buy for that. A shopping list and the best
// purchase are both found by lowering a plan's amounts.
part proofs/plan

import big { Nat }
import ./demand { Demand }
import ./search { Effort }

// `bought` has an amount for each supply, in whole base units. `is_least` is false if a search ran
// out of steps, and then less might have done.
pub data Plan { picks: List<Size>, bought: List<Nat>, is_least: Bool = true }

pub spec fn Plan.is_just_enough(self, demand: Demand) -> Bool {
  demand.is_met(@picks, @bought) and demand.has_nothing_spare(@picks, @bought)
}

pub spec fn is_within(amounts: [Nat], limits: [Nat]) -> Bool {
  amounts.size == limits.size and every at, limit in limits { amounts[at].value() <= limit.value() }
}

// Whatever meets the demand within these limits buys at least `floor` for one supply.
pub spec fn takes_at_least(demand: Demand, limits: [Nat], at: Int, floor: Int) -> Bool {
  every picks: List<Size> {
    every other: List<Nat> {
      if demand.is_met(picks, other) and is_within(other, limits) and 0 <= at < other.size {
        other[at].value() >= floor
      }
    }
  }
}

pub spec fn is_settled(demand: Demand, bought: [Nat], at: Int) -> Bool {
  bought.get(at) is some(amount) and takes_at_least(demand, bought, at, amount.value())
}

// Returns the plan that buys just what these picks lack.
pub fn plan_for(demand: Demand, take picks: List<Size>, allowed: [Nat]) -> Plan {
  proved require demand.is_met(picks, allowed)
  claim result.is_just_enough(demand) and is_within(result.bought, allowed)

  Plan { bought: demand.shortfall(picks), picks }
}

// Lowers what's bought for one supply as far as it can go, without raising anything else. Returns
// false if it ran out of steps, and then less might have done.
pub fn Plan.search_for_least(edit self, demand: Demand, at: Size, edit effort: Effort) -> Bool {
  proved require @is_just_enough(demand)
  claim @is_just_enough(demand) and is_within(@bought, old @bought)
  claim if result { is_settled(demand, @bought, at) }

  one = Nat.from_u64(1)
  var floor = Nat.zero()  // Anything less is known not to do.

  // Usually even one unit less won't do, so that's tried first. After that it's a binary search.
  var trial = @bought[at].checked_sub(one) else return true
  while floor.compare(@bought[at]) < 0 {
    invariant takes_at_least(demand, @bought, at, floor.value())
    invariant floor.value() >= @bought[at].value()
      or floor.value() <= trial.value() < @bought[at].value()

    var allowed = copy @bought
    allowed[at] = trial
    match search.fit(demand, allowed, edit effort) {
      :found(picks) => self = plan_for(demand, picks, allowed)
      :impossible(blockers) => {
        proof too_little(demand, @bought, allowed, at, blockers)
        floor = trial.add(one)
      }
      :undecided => return false
    }

    trial = floor.add(@bought[at]).shr(1)
  }

  true
}
