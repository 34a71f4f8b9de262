// Plans what to buy for several meals together.
import big { Nat }
import ./demand { Demand }
import ./guess { Guesser }
import ./plan { Plan, is_settled, is_within, plan_for, stays_settled }
import ./search { Effort }
import ./sure { SureWays, sure_ways }

// Starts from what the recipes lack as they're written, and lowers each amount in turn as far as
// replacements allow. No amount ever goes up, so none that's been lowered can go lower later.
//
// Even if steps run out, nothing is bought for a need that has a sure way. And once the plan is
// bought, asking again finds nothing to buy.
pub fn shopping_plan(demand: Demand, steps: Size) -> Plan {
  claim result.is_just_enough(demand)

  // No other picks could do with less of one thing, unless they took more of another.
  claim if result.is_least {
    every at in 0..result.bought.size { is_settled(demand, result.bought, at) }
  }

  (nothing, steps_for_a_look) = (demand.no_purchases(), steps / 4)
  var total = Effort { steps_left: steps }
  if look_for_picks(demand, nothing, steps_for_a_look, edit total) is some(picks) {
    return Plan { picks, bought: nothing }
  }

  // This plan takes no search. Once it's bought, it's the one that asking again finds.
  (picks, sure) = (demand.as_written(), sure_ways(demand))
  written = Plan { picks, bought: demand.shortfall(picks) }
  unsearched = relying_on(written, demand, sure)
  if unsearched.bought == nothing { return unsearched }

  // The recipes as written leave the search more to choose from, since what a sure need lacks may
  // be bought for another's replacement. But it may run out of steps before it gets to that need.
  var plan = written
  var open = lower_all(edit plan, demand, Map(), steps_for_a_look, total)
  if not open.is_empty() and relying_on(plan, demand, sure).bought != plan.bought {
    plan = unsearched
    open = lower_all(edit plan, demand, sure, steps_for_a_look, total)
  }

  if open.is_empty() { return plan }
  improve_by_guessing(demand, sure, plan, open, steps / 100)
}

// Returns the plan with nothing bought for the needs that have a sure way. One of those still goes
// back to an earlier way if that fits, which may leave more to spare.
fn relying_on(start: Plan, demand: Demand, sure: SureWays) -> Plan {
  proved require start.is_just_enough(demand)
  claim result.is_just_enough(demand) and is_within(result.bought, start.bought)

  var plan = copy start
  while not sure.is_empty() {
    picks = List<Size>.filled_by(plan.picks.size, at => sure.get(at) else plan.picks[at])
    if not search.is_enough(demand, picks, plan.bought) { panic("a sure way is in stock") }
    lower = plan_for(demand, picks, plan.bought)
    if lower.bought == plan.bought { break }
    plan = plan_for(demand, search.earliest(demand, lower.picks, lower.bought), lower.bought)
  }

  plan
}

// Returns the supplies whose amounts aren't known to be the least.
fn lower_all(
  edit plan: Plan,
  demand: Demand,
  sure: SureWays,
  steps_for_a_look: Int,
  effort_for_all: Effort,
) -> List<Size> {
  proved require plan.is_just_enough(demand)
  claim plan.is_just_enough(demand)
  claim every at in 0..plan.bought.size {
    result.any(one => one == at) or is_settled(demand, plan.bought, at)
  }

  var total = effort_for_all
  var open =
    List<Size>.filled_by(plan.bought.size, at => at).filter(at => not plan.bought[at].is_zero())

  // Each gets its share of the steps, so that a hard one doesn't starve the rest. Most need far
  // less, so the hard ones then get another try with what's left.
  for _ in 0..2 {
    // An amount is only taken off the open ones once it's known to be the least.
    invariant every other in 0..plan.bought.size {
      open.any(one => one == other) or is_settled(demand, plan.bought, other)
    }

    var still_open = List<Size>()
    for done, at in open {
      invariant every other in 0..plan.bought.size {
        open[done..].any(one => one == other)
          or still_open.any(one => one == other)
          or is_settled(demand, plan.bought, other)
      }

      spec before = plan.bought
      share = total.steps_left / (open.size - done)
      var effort = Effort { steps_left: share }
      if not lower_for_good(
        edit plan,
        demand,
        sure,
        at,
        min(share, steps_for_a_look),
        edit effort,
      ) {
        still_open.push(at)
      }

      proof stays_settled(demand, before, plan.bought)
      total.steps_left -= share - effort.steps_left
    }

    open = still_open
  }

  open
}

// The most amounts that are tried for one plan. Lowering one thing takes about a dozen.
const tries_for_a_plan = 200

// A search that ran out of steps may have left the `open` amounts far higher than they need be.
fn improve_by_guessing(
  demand: Demand,
  sure: SureWays,
  take plan: Plan,
  open: [Size],
  steps: Int,
) -> Plan {
  proved require plan.is_just_enough(demand)
  claim result.is_just_enough(demand)
  claim if result.is_least { result.bought == demand.no_purchases() }

  (guesser, nothing) = (Guesser(demand), demand.no_purchases())
  if guesser.fit(demand, nothing, steps) is some(picks) { return Plan { picks, bought: nothing } }

  one = Nat.from_u64(1)
  var best = plan, tries_left = tries_for_a_plan
  for at in open {
    var floor = Nat.zero(), trial = best.bought[at].checked_sub(one) else continue
    while tries_left > 0 and floor.compare(best.bought[at]) < 0 {
      tries_left -= 1
      var allowed = copy best.bought
      allowed[at] = trial
      match guess_plan(demand, sure, guesser, allowed, steps) {
        some(lower) => best = lower
        none => floor = trial.add(one)
      }

      trial = floor.add(best.bought[at]).shr(1)
    }
  }

  Plan { ..best, is_least: false }
}

// A plan counts only if a fresh guess finds picks for just what it buys. That's the very guess that
// `improve_by_guessing` begins with when it's asked again after shopping.
fn guess_plan(
  demand: Demand,
  sure: SureWays,
  guesser: Guesser,
  allowed: [Nat],
  steps: Int,
) -> Plan? {
  claim if result is some(plan) { plan.is_just_enough(demand) }

  plan =
    relying_on(plan_for(demand, try guesser.fit(demand, allowed, steps), allowed), demand, sure)
  if guesser.fit(demand, plan.bought, steps) is none { none } else { plan }
}

// Searches for at most `steps`, and charges those that it took to `effort`.
fn look_for_picks(demand: Demand, bought: [Nat], steps: Int, edit effort: Effort) -> List<Size>? {
  claim if result is some(picks) { demand.is_met(picks, bought) }

  var own = Effort { steps_left: steps }
  outcome = search.fit(demand, bought, edit own)
  effort.steps_left -= steps - own.steps_left
  if outcome is :found(picks) { picks } else { none }
}

// Like `lower`, but it keeps the lower plan only if a search that starts afresh finds picks for it.
// That's the very search that `shopping_plan` begins with when it's asked again after shopping.
fn lower_for_good(
  edit plan: Plan,
  demand: Demand,
  sure: SureWays,
  at: Size,
  steps_for_a_look: Int,
  edit effort: Effort,
) -> Bool {
  proved require plan.is_just_enough(demand)
  claim plan.is_just_enough(demand) and is_within(plan.bought, old plan.bought)
  claim if result { is_settled(demand, plan.bought, at) }

  var lowered = copy plan
  is_least = lowered.lower(demand, at, edit effort)
  if lowered.bought == plan.bought { return is_least }
  next = relying_on(lowered, demand, sure)
  proof stays_settled(demand, lowered.bought, next.bought)
  if look_for_picks(demand, next.bought, steps_for_a_look, edit effort) is none { return false }
  plan = next
  is_least
}
