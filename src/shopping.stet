// Plans what to buy for several meals together. `shopping_plan` has the stages, and the functions
// below it are in their order.
//
// Once a plan is bought, asking again has to find nothing to buy, even though a search may run out
// of steps. So a stage keeps a plan only if the second asking is sure to find picks for it. That
// works because picks are found from the stock and the purchases added up, which buying doesn't
// change. Stage 1 then finds a searched plan, stage 2 an unsearched one, and stage 5 a guessed one.
import big { Nat }
import ./demand { Demand }
import ./guess { Guesser }
import ./plan { Plan, is_settled, is_within, plan_for, stays_settled }
import ./search { Effort }
import ./sure { SureWays, sure_ways }

// Starts from what the recipes lack as they're written, and lowers each amount in turn as far as
// replacements allow. No amount ever goes up, so none that's been lowered can go lower later. Even
// if steps run out, nothing is bought for a need that has a sure way.
pub fn shopping_plan(demand: Demand, steps: Size) -> Plan {
  claim result.is_just_enough(demand)

  // No other picks could do with less of one thing, unless they took more of another.
  claim if result.is_least {
    every at in 0..result.bought.size { is_settled(demand, result.bought, at) }
  }

  // 1. Look for a way to cook it all from the stock.
  (unaided, nothing) = (Planner { demand, steps }, demand.no_purchases())
  var effort = Effort { steps_left: steps }
  if unaided.look(nothing, unaided.steps_for_a_look(), edit effort) is some(picks) {
    return Plan { picks, bought: nothing }
  }

  // 2. Take the sure ways, which needs no search.
  (aided, picks) = (Planner { demand, steps, relied_on: sure_ways(demand) }, demand.as_written())
  written = Plan { picks, bought: demand.shortfall(picks) }
  unsearched = aided.take_sure_ways(written)
  if unsearched.bought == nothing { return unsearched }

  // 3. Search for the least amounts. The recipes as written leave the search more to choose from,
  // since what a sure need lacks may be bought for another's replacement.
  var plan = written
  var unsettled = unaided.settle_all(edit plan, effort.steps_left)

  // 4. If it ran out of steps and still buys for a sure need, search again from the sure ways. That
  // gets as many steps as the first search did.
  if not unsettled.is_empty() and aided.take_sure_ways(plan).bought != plan.bought {
    plan = unsearched
    unsettled = aided.settle_all(edit plan, effort.steps_left)
  }

  if unsettled.is_empty() { return plan }

  // 5. Lower the amounts that are still unsettled by trial and error.
  aided.improve_by_guessing(plan, unsettled)
}

// Each plan that it keeps buys nothing for the needs in `relied_on`.
type Planner { demand: read Demand, steps: Size, relied_on: SureWays = Map() }

// A look that finds nothing may take all of its steps, so this leaves most of them for stage 3.
fn Planner.steps_for_a_look(self) -> Int { @steps / 4 }

// The most amounts that stage 5 tries. Lowering one thing takes about a dozen.
const most_trials = 200

// A trial takes one guess or two, so all of them together get about four times the search's steps.
fn Planner.steps_for_a_guess(self) -> Int { @steps / 100 }

// ## Looking

// Searches for at most `steps`, and charges those that it took to `effort`.
fn Planner.look(self, bought: [Nat], steps: Int, edit effort: Effort) -> List<Size>? {
  claim if result is some(picks) { @demand.is_met(picks, bought) }

  var own = Effort { steps_left: steps }
  outcome = search.fit(@demand, bought, edit own)
  effort.steps_left -= steps - own.steps_left
  if outcome is :found(picks) { picks } else { none }
}

// ## Sure ways

// Returns the plan with nothing bought for the needs that are relied on. One of those still goes
// back to an earlier way if that fits, which may leave more to spare.
fn Planner.take_sure_ways(self, start: Plan) -> Plan {
  proved require start.is_just_enough(@demand)
  claim result.is_just_enough(@demand) and is_within(result.bought, start.bought)

  var plan = copy start
  while not @relied_on.is_empty() {
    picks = List<Size>.filled_by(plan.picks.size, at => @relied_on.get(at) else plan.picks[at])
    if not search.is_enough(@demand, picks, plan.bought) { panic("a sure way is in stock") }
    cheaper = plan_for(@demand, picks, plan.bought)
    if cheaper.bought == plan.bought { break }
    earliest = search.earliest_ways(@demand, cheaper.picks, cheaper.bought)
    plan = plan_for(@demand, earliest, cheaper.bought)
  }

  plan
}

// ## Searching
// An amount is settled once it's known to be the least.

// Returns the supplies whose amounts are still unsettled.
fn Planner.settle_all(self, edit plan: Plan, steps: Int) -> List<Size> {
  proved require plan.is_just_enough(@demand)
  claim plan.is_just_enough(@demand)
  claim every at in 0..plan.bought.size {
    result.any(one => one == at) or is_settled(@demand, plan.bought, at)
  }

  var steps_left = steps
  var unsettled =
    List<Size>.filled_by(plan.bought.size, at => at).filter(at => not plan.bought[at].is_zero())

  // Each gets its share of the steps, so that a hard one doesn't starve the rest. Most need far
  // less, so the hard ones then get another try with what's left.
  for _ in 0..2 {
    invariant every other in 0..plan.bought.size {
      unsettled.any(one => one == other) or is_settled(@demand, plan.bought, other)
    }

    var still_unsettled = List<Size>()
    for done, at in unsettled {
      invariant every other in 0..plan.bought.size {
        unsettled[done..].any(one => one == other)
          or still_unsettled.any(one => one == other)
          or is_settled(@demand, plan.bought, other)
      }

      spec before = plan.bought
      share = steps_left / (unsettled.size - done)
      var effort = Effort { steps_left: share }
      if not @settle_one(edit plan, at, edit effort) { still_unsettled.push(at) }

      proof stays_settled(@demand, before, plan.bought)
      steps_left -= share - effort.steps_left
    }

    unsettled = still_unsettled
  }

  unsettled
}

// Returns whether this supply's amount is now settled. A lower one is kept only if a fresh look
// finds picks for it, in no more steps than stage 1 will have once it's bought.
fn Planner.settle_one(self, edit plan: Plan, at: Size, edit effort: Effort) -> Bool {
  proved require plan.is_just_enough(@demand)
  claim plan.is_just_enough(@demand) and is_within(plan.bought, old plan.bought)
  claim if result { is_settled(@demand, plan.bought, at) }

  steps = min(effort.steps_left, @steps_for_a_look())
  var lowered = copy plan
  is_least = lowered.search_for_least(@demand, at, edit effort)
  if lowered.bought == plan.bought { return is_least }
  next = @take_sure_ways(lowered)
  proof stays_settled(@demand, lowered.bought, next.bought)
  if @look(next.bought, steps, edit effort) is none { return false }
  plan = next
  is_least
}

// ## Guessing

// A search that ran out of steps may have left these amounts far higher than they need be.
fn Planner.improve_by_guessing(self, take plan: Plan, unsettled: [Size]) -> Plan {
  proved require plan.is_just_enough(@demand)
  claim result.is_just_enough(@demand)
  claim if result.is_least { result.bought == @demand.no_purchases() }

  (guesser, nothing) = (Guesser(@demand), @demand.no_purchases())
  if @guess(guesser, nothing) is some(picks) { return Plan { picks, bought: nothing } }

  one = Nat.from_u64(1)
  var best = plan, trials_left = most_trials
  for at in unsettled {
    var floor = Nat.zero(), trial = best.bought[at].checked_sub(one) else continue
    while trials_left > 0 and floor.compare(best.bought[at]) < 0 {
      trials_left -= 1
      var allowed = copy best.bought
      allowed[at] = trial
      match @guess_plan(guesser, allowed) {
        some(cheaper) => best = cheaper
        none => floor = trial.add(one)
      }

      trial = floor.add(best.bought[at]).shr(1)
    }
  }

  Plan { ..best, is_least: false }
}

// A plan is kept only if a fresh guess finds picks for just what it buys. That's the very guess
// that stage 5 will begin with once it's bought.
fn Planner.guess_plan(self, guesser: Guesser, allowed: [Nat]) -> Plan? {
  claim if result is some(plan) { plan.is_just_enough(@demand) }

  plan = @take_sure_ways(plan_for(@demand, try @guess(guesser, allowed), allowed))
  if @guess(guesser, plan.bought) is none { none } else { plan }
}

fn Planner.guess(self, guesser: Guesser, bought: [Nat]) -> List<Size>? {
  claim if result is some(picks) { @demand.is_met(picks, bought) }

  guesser.fit(@demand, bought, @steps_for_a_guess())
}
