// What to buy when the stock isn't enough.
part proofs/purchases

import big { Nat }
import ./demand { Demand, Need, has_each_shelf_once, picked, taken_by }
import ./fraction { Fraction }
import ./guess { Guesser }
import ./measures { Shelf }
import ./search { Effort }
import ./sure { SureWays, sure_ways }

// `bought` has an amount for each supply, in whole base units. `is_least` is false if a search ran
// out of steps, and then less might have done.
pub data Plan { picks: List<Size>, bought: List<Nat>, is_least: Bool = true }

pub spec fn Plan.is_just_enough(self, demand: Demand) -> Bool {
  demand.is_met(@picks, @bought) and demand.has_nothing_spare(@picks, @bought)
}

// Whatever meets the demand within these limits buys at least `floor` for one supply.
pub spec fn takes_at_least(demand: Demand, limits: [Nat], at: Int, floor: Int) -> Bool {
  every picks: List<Size> {
    every other: List<Nat> {
      if demand.is_met(picks, other) and is_within(other, limits) and 0 <= at < other.size {
        other[at].value() >= floor
      }
    }
  }
}

spec fn is_settled(demand: Demand, bought: [Nat], at: Int) -> Bool {
  bought.get(at) is some(amount) and takes_at_least(demand, bought, at, amount.value())
}

// Starts from what the recipes lack as they're written, and lowers each amount in turn as far as
// replacements allow. No amount ever goes up, so none that's been lowered can go lower later.
//
// Even if steps run out, nothing is bought for a need that has a sure way. And once the plan is
// bought, asking again finds nothing to buy.
pub fn shopping_plan(demand: Demand, steps: Size) -> Plan {
  claim result.is_just_enough(demand)

  // No other picks could do with less of one thing, unless they took more of another.
  claim if result.is_least {
    every at in 0..result.bought.size { is_settled(demand, result.bought, at) }
  }

  (nothing, steps_for_a_look) = (demand.no_purchases(), steps / 4)
  var total = Effort { steps_left: steps }
  if look_for_picks(demand, nothing, steps_for_a_look, edit total) is some(picks) {
    return Plan { picks, bought: nothing }
  }

  // This plan takes no search. Once it's bought, it's the one that asking again finds.
  (picks, sure) = (demand.as_written(), sure_ways(demand))
  written = Plan { picks, bought: demand.shortfall(picks) }
  unsearched = written.relying_on(demand, sure)
  if unsearched.bought == nothing { return unsearched }

  // The recipes as written leave the search more to choose from, since what a sure need lacks may
  // be bought for another's replacement. But it may run out of steps before it gets to that need.
  var plan = written
  var open = plan.lower_all(demand, Map(), steps_for_a_look, total)
  if not open.is_empty() and plan.relying_on(demand, sure).bought != plan.bought {
    plan = unsearched
    open = plan.lower_all(demand, sure, steps_for_a_look, total)
  }

  if open.is_empty() { return plan }
  improve_by_guessing(demand, sure, plan, open, steps / 100)
}

// Returns the plan with nothing bought for the needs that have a sure way. One of those still goes
// back to an earlier way if that fits, which may leave more to spare.
fn Plan.relying_on(self, demand: Demand, sure: SureWays) -> Plan {
  proved require @is_just_enough(demand)
  claim result.is_just_enough(demand) and is_within(result.bought, @bought)

  var plan = copy self
  while not sure.is_empty() {
    picks = List<Size>.filled_by(plan.picks.size, at => sure.get(at) else plan.picks[at])
    if not search.is_enough(demand, picks, plan.bought) { panic("a sure way is in stock") }
    lower = plan_for(demand, picks, plan.bought)
    if lower.bought == plan.bought { break }
    plan = plan_for(demand, search.earliest(demand, lower.picks, lower.bought), lower.bought)
  }

  plan
}

// Returns the supplies whose amounts aren't known to be the least.
fn Plan.lower_all(
  edit self,
  demand: Demand,
  sure: SureWays,
  steps_for_a_look: Int,
  effort_for_all: Effort,
) -> List<Size> {
  proved require @is_just_enough(demand)
  claim @is_just_enough(demand)
  claim every at in 0..@bought.size {
    result.any(one => one == at) or is_settled(demand, @bought, at)
  }

  var total = effort_for_all
  var open = List<Size>.filled_by(@bought.size, at => at).filter(at => not @bought[at].is_zero())

  // Each gets its share of the steps, so that a hard one doesn't starve the rest. Most need far
  // less, so the hard ones then get another try with what's left.
  for _ in 0..2 {
    // An amount is only taken off the open ones once it's known to be the least.
    invariant every other in 0..@bought.size {
      open.any(one => one == other) or is_settled(demand, @bought, other)
    }

    var still_open = List<Size>()
    for done, at in open {
      invariant every other in 0..@bought.size {
        open[done..].any(one => one == other)
          or still_open.any(one => one == other)
          or is_settled(demand, @bought, other)
      }

      spec before = @bought
      share = total.steps_left / (open.size - done)
      var effort = Effort { steps_left: share }
      if not @lower_for_good(demand, sure, at, min(share, steps_for_a_look), edit effort) {
        still_open.push(at)
      }

      proof stays_settled(demand, before, @bought)
      total.steps_left -= share - effort.steps_left
    }

    open = still_open
  }

  open
}

// The most amounts that are tried for one plan. Lowering one thing takes about a dozen.
const tries_for_a_plan = 200

// A search that ran out of steps may have left the `open` amounts far higher than they need be.
fn improve_by_guessing(
  demand: Demand,
  sure: SureWays,
  take plan: Plan,
  open: [Size],
  steps: Int,
) -> Plan {
  proved require plan.is_just_enough(demand)
  claim result.is_just_enough(demand)
  claim if result.is_least { result.bought == demand.no_purchases() }

  (guesser, nothing) = (Guesser(demand), demand.no_purchases())
  if guesser.fit(demand, nothing, steps) is some(picks) { return Plan { picks, bought: nothing } }

  one = Nat.from_u64(1)
  var best = plan, tries_left = tries_for_a_plan
  for at in open {
    var floor = Nat.zero(), trial = best.bought[at].checked_sub(one) else continue
    while tries_left > 0 and floor.compare(best.bought[at]) < 0 {
      tries_left -= 1
      var allowed = copy best.bought
      allowed[at] = trial
      match guess_plan(demand, sure, guesser, allowed, steps) {
        some(lower) => best = lower
        none => floor = trial.add(one)
      }

      trial = floor.add(best.bought[at]).shr(1)
    }
  }

  Plan { ..best, is_least: false }
}

// A plan counts only if a fresh guess finds picks for just what it buys. That's the very guess that
// `improve_by_guessing` begins with when it's asked again after shopping.
fn guess_plan(
  demand: Demand,
  sure: SureWays,
  guesser: Guesser,
  allowed: [Nat],
  steps: Int,
) -> Plan? {
  claim if result is some(plan) { plan.is_just_enough(demand) }

  plan = plan_for(demand, try guesser.fit(demand, allowed, steps), allowed).relying_on(demand, sure)
  if guesser.fit(demand, plan.bought, steps) is none { none } else { plan }
}

// Searches for at most `steps`, and charges those that it took to `effort`.
fn look_for_picks(demand: Demand, bought: [Nat], steps: Int, edit effort: Effort) -> List<Size>? {
  claim if result is some(picks) { demand.is_met(picks, bought) }

  var own = Effort { steps_left: steps }
  outcome = search.fit(demand, bought, edit own)
  effort.steps_left -= steps - own.steps_left
  if outcome is :found(picks) { picks } else { none }
}

// Like `lower`, but it keeps the lower plan only if a search that starts afresh finds picks for it.
// That's the very search that `shopping_plan` begins with when it's asked again after shopping.
fn Plan.lower_for_good(
  edit self,
  demand: Demand,
  sure: SureWays,
  at: Size,
  steps_for_a_look: Int,
  edit effort: Effort,
) -> Bool {
  proved require @is_just_enough(demand)
  claim @is_just_enough(demand) and is_within(@bought, old @bought)
  claim if result { is_settled(demand, @bought, at) }

  var lowered = copy self
  is_least = lowered.lower(demand, at, edit effort)
  if lowered.bought == @bought { return is_least }
  next = lowered.relying_on(demand, sure)
  proof stays_settled(demand, lowered.bought, next.bought)
  if look_for_picks(demand, next.bought, steps_for_a_look, edit effort) is none { return false }
  self = next
  is_least
}

pub spec fn is_within(amounts: [Nat], limits: [Nat]) -> Bool {
  amounts.size == limits.size and every at, limit in limits { amounts[at].value() <= limit.value() }
}

// Returns the plan that buys just what these picks lack.
fn plan_for(demand: Demand, take picks: List<Size>, allowed: [Nat]) -> Plan {
  proved require demand.is_met(picks, allowed)
  claim result.is_just_enough(demand) and is_within(result.bought, allowed)

  Plan { bought: demand.shortfall(picks), picks }
}

// Lowers what's bought for one supply as far as it can go, without raising anything else. Returns
// false if it ran out of steps, and then less might have done.
fn Plan.lower(edit self, demand: Demand, at: Size, edit effort: Effort) -> Bool {
  proved require @is_just_enough(demand)
  claim @is_just_enough(demand) and is_within(@bought, old @bought)
  claim if result { is_settled(demand, @bought, at) }

  one = Nat.from_u64(1)
  var floor = Nat.zero()  // Anything less is known not to do.

  // Usually even one unit less won't do, so that's tried first. After that it's a binary search.
  var trial = @bought[at].checked_sub(one) else return true
  while floor.compare(@bought[at]) < 0 {
    invariant takes_at_least(demand, @bought, at, floor.value())
    invariant floor.value() >= @bought[at].value()
      or floor.value() <= trial.value() < @bought[at].value()

    var allowed = copy @bought
    allowed[at] = trial
    match search.fit(demand, allowed, edit effort) {
      :found(picks) => self = plan_for(demand, picks, allowed)
      :impossible(blockers) => {
        proof too_little(demand, @bought, allowed, at, blockers)
        floor = trial.add(one)
      }
      :undecided => return false
    }

    trial = floor.add(@bought[at]).shr(1)
  }

  true
}

// `amount` is in whole base units.
pub data Purchase { shelf: Shelf, amount: Nat }

// Each purchase that would make an impossible meal possible all by itself. A meal that's possible
// already has none. If a search ran out of steps, some may be missing or larger than need be.
pub data Remedies { purchases: List<Purchase> = [], is_complete: Bool = true }

pub spec fn Remedies.has_one_for(self, shelf: Shelf) -> Bool {
  @purchases.any(purchase => purchase.shelf == shelf)
}

// There's a purchase for each shelf that's all that an impossible meal lacks.
pub spec fn Remedies.is_all_for(self, demand: Demand) -> Bool {
  demand.is_possible() or every shelf: Shelf {
    every picks: List<Size> {
      if demand.is_met_apart_from(picks, shelf) { @has_one_for(shelf) }
    }
  }
}

pub fn remedies(demand: Demand, edit effort: Effort) -> Remedies {
  proved require has_each_shelf_once(demand.supplies)
  claim result.purchases.size == 0 or not demand.is_possible()
  claim if result.is_complete { result.is_all_for(demand) }
  claim every purchase in result.purchases {
    demand.is_helped_by(purchase.shelf, purchase.amount.value())
  }

  nothing = demand.no_purchases()
  blockers = match search.fit(demand, nothing, edit effort) {
    :found(picks) => {
      prove demand.is_met_by_stock(picks)
      return Remedies {}
    }
    :undecided => return Remedies { is_complete: false }
    :impossible(supplies) => supplies
  }

  var found = Remedies {}
  for at in blockers {
    invariant every done in blockers {
      _rest.has(done) or not found.is_complete or is_tried(demand, found, done)
    }

    var allowed = copy nothing
    allowed[at] = plenty(demand, at)
    match search.fit(demand, allowed, edit effort) {
      :found(picks) => {
        var plan = plan_for(demand, picks, allowed)
        if not plan.lower(demand, at, edit effort) { found.is_complete = false }
        prove demand.is_met_with(plan.picks, demand.supplies[at].shelf, plan.bought[at].value())
        found.purchases.push(Purchase { shelf: demand.supplies[at].shelf, amount: plan.bought[at] })
      }
      :impossible(others) => {
        proof plenty_is_no_help(demand, allowed, at, others)
      }
      :undecided => found.is_complete = false
    }
  }

  found
}

// There's a purchase for this supply, unless the meal would lack something else anyway.
spec fn is_tried(demand: Demand, found: Remedies, at: Size) -> Bool {
  demand.supplies.get(at) is some(supply)
    and (found.has_one_for(supply.shelf)
      or every picks: List<Size> { not demand.is_met_apart_from(picks, supply.shelf) })
}

// Returns at least as many base units of one supply as any picks could take.
fn plenty(demand: Demand, at: Size) -> Nat {
  claim at < demand.supplies.size
  claim every picks: List<Size> {
    demand.taken(picks, at) <= result.value() * demand.supplies[at].grains.value()
  }

  var total = Nat.zero()
  for done, need in demand.needs {
    invariant total.value() == demand.needs[..done].sum(one => one.sum(way => taken_by(way, at)))

    spec before_need = total.value()
    for tried, way in need {
      invariant total.value() == before_need + need[..tried].sum(one => taken_by(one, at))

      spec before_way = total.value()
      for drawn, draw in way {
        invariant total.value() == before_way + taken_by(way[..drawn], at)

        if draw.from == at { total = total.add(draw.amount) }
      }
    }
  }

  Fraction(total, demand.supplies[at].grains).round_up()
}

// `meals` are the positions of those that the purchase makes possible, one at a time.
pub data Best { purchase: Purchase, meals: List<Size> }

// Each of its meals has a remedy on that shelf, and the purchase is enough for it.
pub spec fn Best.is_enough_for(self, meals: [Remedies]) -> Bool {
  every at in @meals {
    meals.get(at) is some(meal) and any own in meal.purchases {
      own.shelf == @purchase.shelf and own.amount.value() <= @purchase.amount.value()
    }
  }
}

spec fn tallied(tallies: Map<Shelf, Best>, shelf: Shelf) -> Int {
  if tallies.get(shelf) is some(tally) { tally.meals.size } else { 0 }
}

// Returns the purchase that helps the most meals, with enough for whichever of them takes most.
// A tie goes to the ingredient whose name comes first, and then to the kind that does.
pub fn best_of(meals: [Remedies]) -> Best? {
  claim if result is some(best) { best.is_enough_for(meals) }
  claim every shelf: Shelf {
    meals.count(meal => meal.has_one_for(shelf))
      <= if result is some(best) { best.meals.size } else { 0 }
  }

  var tallies = Map<Shelf, Best>()
  for at, meal in meals {
    invariant every shelf, tally in tallies {
      tally.purchase.shelf == shelf and tally.is_enough_for(meals)
    }

    invariant every shelf: Shelf {
      meals[..at].count(done => done.has_one_for(shelf)) <= tallied(tallies, shelf)
    }

    for seen, purchase in meal.purchases {
      invariant every shelf: Shelf {
        meals[..at].count(done => done.has_one_for(shelf))
            + (if meal.purchases[..seen].any(done => done.shelf == shelf) { 1 } else { 0 })
          <= tallied(tallies, shelf)
      }

      invariant every shelf, tally in tallies {
        tally.purchase.shelf == shelf and tally.is_enough_for(meals)
      }

      edit tally = tallies.get_or_insert(purchase.shelf, Best { purchase, meals: [] })
      tally.meals.push(at)
      if purchase.amount.compare(tally.purchase.amount) > 0 { tally.purchase = purchase }
    }
  }

  tallies.values().min_by(tally => {
    shelf = tally.purchase.shelf
    (-tally.meals.size, shelf.ingredient.text(), Int(shelf.kind))
  })
}
