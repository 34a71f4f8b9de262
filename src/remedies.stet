// Finds the single purchases that would each make a meal possible, and the best one of them all.
part proofs/remedies

import big { Nat }
import ./demand { Demand, has_each_shelf_once, taken_by }
import ./fraction { Fraction }
import ./measures { Shelf }
import ./plan { plan_for }
import ./search { Effort }

// `amount` is in whole base units.
pub data Purchase { shelf: Shelf, amount: Nat }

// Each purchase that would make an impossible meal possible all by itself. A meal that's possible
// already has none. If a search ran out of steps, some may be missing or larger than need be.
pub data Remedies { purchases: List<Purchase> = [], is_complete: Bool = true }

pub spec fn Remedies.has_one_for(self, shelf: Shelf) -> Bool {
  @purchases.any(purchase => purchase.shelf == shelf)
}

// There's a purchase for each shelf that's all that an impossible meal lacks.
pub spec fn Remedies.is_all_for(self, demand: Demand) -> Bool {
  demand.is_possible() or every shelf: Shelf {
    every picks: List<Size> {
      if demand.is_met_apart_from(picks, shelf) { @has_one_for(shelf) }
    }
  }
}

pub fn remedies_of(demand: Demand, edit effort: Effort) -> Remedies {
  proved require has_each_shelf_once(demand.supplies)
  claim result.purchases.size == 0 or not demand.is_possible()
  claim if result.is_complete { result.is_all_for(demand) }
  claim every purchase in result.purchases {
    demand.is_helped_by(purchase.shelf, purchase.amount.value())
  }

  nothing = demand.no_purchases()
  blockers = match search.fit(demand, nothing, edit effort) {
    :found(picks) => {
      prove demand.is_met_by_stock(picks)
      return Remedies {}
    }
    :undecided => return Remedies { is_complete: false }
    :impossible(supplies) => supplies
  }

  var found = Remedies {}
  for at in blockers {
    invariant every done in blockers {
      _rest.has(done) or not found.is_complete or is_tried(demand, found, done)
    }

    var allowed = copy nothing
    allowed[at] = plenty(demand, at)
    match search.fit(demand, allowed, edit effort) {
      :found(picks) => {
        var plan = plan_for(demand, picks, allowed)
        if not plan.search_for_least(demand, at, edit effort) { found.is_complete = false }
        prove demand.is_met_with(plan.picks, demand.supplies[at].shelf, plan.bought[at].value())
        found.purchases.push(Purchase { shelf: demand.supplies[at].shelf, amount: plan.bought[at] })
      }
      :impossible(others) => {
        proof plenty_is_no_help(demand, allowed, at, others)
      }
      :undecided => found.is_complete = false
    }
  }

  found
}

// There's a purchase for this supply, unless the meal would lack something else anyway.
spec fn is_tried(demand: Demand, found: Remedies, at: Size) -> Bool {
  demand.supplies.get(at) is some(supply)
    and (found.has_one_for(supply.shelf)
      or every picks: List<Size> { not demand.is_met_apart_from(picks, supply.shelf) })
}

// Returns at least as many base units of one supply as any picks could take.
fn plenty(demand: Demand, at: Size) -> Nat {
  claim at < demand.supplies.size
  claim every picks: List<Size> {
    demand.taken(picks, at) <= result.value() * demand.supplies[at].grains.value()
  }

  var total = Nat.zero()
  for done, need in demand.needs {
    invariant total.value() == demand.needs[..done].sum(one => one.sum(way => taken_by(way, at)))

    spec before_need = total.value()
    for tried, way in need {
      invariant total.value() == before_need + need[..tried].sum(one => taken_by(one, at))

      spec before_way = total.value()
      for drawn, draw in way {
        invariant total.value() == before_way + taken_by(way[..drawn], at)

        if draw.from == at { total = total.add(draw.amount) }
      }
    }
  }

  Fraction(total, demand.supplies[at].grains).round_up()
}

// `meals` are the positions of those that the purchase makes possible, one at a time.
pub data Best { purchase: Purchase, meals: List<Size> }

// Each of its meals has a remedy on that shelf, and the purchase is enough for it.
pub spec fn Best.is_enough_for(self, meals: [Remedies]) -> Bool {
  every at in @meals {
    meals.get(at) is some(meal) and any own in meal.purchases {
      own.shelf == @purchase.shelf and own.amount.value() <= @purchase.amount.value()
    }
  }
}

spec fn tallied(tallies: Map<Shelf, Best>, shelf: Shelf) -> Int {
  if tallies.get(shelf) is some(tally) { tally.meals.size } else { 0 }
}

// Returns the purchase that helps the most meals, with enough for whichever of them takes most.
// A tie goes to the ingredient whose name comes first, and then to the kind that does.
pub fn best_of(meals: [Remedies]) -> Best? {
  claim if result is some(best) { best.is_enough_for(meals) }
  claim every shelf: Shelf {
    meals.count(meal => meal.has_one_for(shelf))
      <= if result is some(best) { best.meals.size } else { 0 }
  }

  var tallies = Map<Shelf, Best>()
  for at, meal in meals {
    invariant every shelf, tally in tallies {
      tally.purchase.shelf == shelf and tally.is_enough_for(meals)
    }

    invariant every shelf: Shelf {
      meals[..at].count(done => done.has_one_for(shelf)) <= tallied(tallies, shelf)
    }

    for seen, purchase in meal.purchases {
      invariant every shelf: Shelf {
        meals[..at].count(done => done.has_one_for(shelf))
            + (if meal.purchases[..seen].any(done => done.shelf == shelf) { 1 } else { 0 })
          <= tallied(tallies, shelf)
      }

      invariant every shelf, tally in tallies {
        tally.purchase.shelf == shelf and tally.is_enough_for(meals)
      }

      edit tally = tallies.get_or_insert(purchase.shelf, Best { purchase, meals: [] })
      tally.meals.push(at)
      if purchase.amount.compare(tally.purchase.amount) > 0 { tally.purchase = purchase }
    }
  }

  tallies.values().min_by(tally => {
    shelf = tally.purchase.shelf
    (-tally.meals.size, shelf.ingredient.text(), Int(shelf.kind))
  })
}
