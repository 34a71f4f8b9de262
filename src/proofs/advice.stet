// These lemmas carry what's proved of a demand over to the meals that it stands for.
part of advice

pub proof fn can_cook_after_buying(
  facts: Facts,
  meals: [Meal],
  demand: Demand,
  picks: [Size],
  bought: [Nat],
  buy: [Portion],
) {
  require demand.stands_for(facts.needs(meals)) and demand.has_stock(facts.held())
  require demand.is_met(picks, bought)
  require every at, supply in demand.supplies {
    bought[at].value() == 0 or any portion in buy {
      facts.is_purchase_of(portion, supply.shelf, bought[at].value())
    }
  }

  claim facts.can_cook(meals, picks, buy)

  extra = facts.placed(buy)
  prove every at, supply in demand.supplies {
    bought[at].value() * supply.grains.value()
      <= rules.there(extra, supply.shelf, supply.grains.value())
  } by {
    if buy.find_where(portion => facts.is_purchase_of(portion, supply.shelf, bought[at].value()))
        is some(found) {
      bought_is_there(extra, found, bought[at].value(), supply.grains.value())
    }
  }

  met_is_covered(demand, facts.needs(meals), facts.held(), extra, picks)
}

proof fn helped_is_remedy(facts: Facts, meal: Meal, demand: Demand, purchase: Purchase) {
  require demand.stands_for(facts.needs([meal])) and demand.has_stock(facts.held())
  require demand.is_helped_by(purchase.shelf, purchase.amount.value()) and not demand.is_possible()
  claim is_remedy(facts, meal, purchase)

  remedied_was_impossible(facts, meal, demand)
  prove every picks: List<Size> {
    if demand.is_met_with(picks, purchase.shelf, purchase.amount.value()) {
      is_remedy(facts, meal, purchase)
    }
  } by {
    prove every portion: Portion {
      every amount: Nat {
        if amount.value() >= purchase.amount.value()
            and facts.is_purchase_of(portion, purchase.shelf, amount.value()) {
          facts.can_cook([meal], picks, [portion])
        }
      }
    } by {
      can_cook_with(facts, meal, demand, picks, purchase, portion, amount.value())
    }
  }
}

proof fn can_cook_with(
  facts: Facts,
  meal: Meal,
  demand: Demand,
  picks: [Size],
  purchase: Purchase,
  portion: Portion,
  amount: Int,
) {
  require demand.stands_for(facts.needs([meal])) and demand.has_stock(facts.held())
  require demand.is_met_with(picks, purchase.shelf, purchase.amount.value())
  require amount >= purchase.amount.value()
    and facts.is_purchase_of(portion, purchase.shelf, amount)
  claim facts.can_cook([meal], picks, [portion])

  extra = facts.placed([portion])
  prove every at, supply in demand.supplies {
    demand.taken(picks, at)
      <= supply.stock.value() + rules.there(extra, supply.shelf, supply.grains.value())
  } by {
    bought_is_there(extra, 0, amount, supply.grains.value())
  }

  met_is_covered(demand, facts.needs([meal]), facts.held(), extra, picks)
}

// A meal whose every choice runs short can't be cooked.
proof fn short_is_impossible(
  facts: Facts,
  meals: [Meal],
  demand: Demand,
  nothing: [Nat],
  blockers: Set<Size>,
) {
  require demand.stands_for(facts.needs(meals)) and demand.has_stock(facts.held())
  require every amount in nothing { amount.value() == 0 }
  require every picks: List<Size> {
    if demand.has_picks(picks) {
      any from in blockers { demand.runs_short(picks, nothing, from) }
    }
  }

  claim not facts.is_possible(meals, [])

  held = facts.held()
  prove every picks: List<Size> { not facts.can_cook(meals, picks, []) } by {
    if facts.can_cook(meals, picks, []) {
      prove every from in 0..demand.supplies.size {
        not demand.runs_short(picks, nothing, from)
      } by {
        covered_is_met(demand, facts.needs(meals), held, facts.placed([]), picks, from)
      }
    }
  }
}

// A meal's remedies are for just the shelves where one purchase would make it newly possible.
proof fn remedies_are_all(facts: Facts, meal: Meal, demand: Demand, found: Remedies) {
  require demand.stands_for(facts.needs([meal])) and demand.has_stock(facts.held())
  require found.is_all_for(demand)
  claim are_all_remedies(facts, meal, found)

  (needs, held) = (facts.needs([meal]), facts.held())
  prove every picks: List<Size> {
    if demand.is_met_by_stock(picks) { facts.can_cook([meal], picks, []) }
  } by {
    met_is_covered(demand, needs, held, facts.placed([]), picks)
  }

  prove every other: Portion {
    every picks: List<Size> {
      if facts.can_cook([meal], picks, [other]) {
        demand.is_met_apart_from(picks, facts.published.place(other).shelf)
      }
    }
  } by {
    prove every from, supply in demand.supplies {
      if supply.shelf != facts.published.place(other).shelf {
        demand.taken(picks, from) <= supply.stock.value()
      }
    } by {
      covered_is_met(demand, needs, held, facts.placed([other]), picks, from)
    }
  }
}

proof fn remedied_was_impossible(facts: Facts, meal: Meal, demand: Demand) {
  require demand.stands_for(facts.needs([meal])) and demand.has_stock(facts.held())
  require not demand.is_possible()
  claim not facts.is_possible([meal], [])

  prove every picks: List<Size> {
    if facts.can_cook([meal], picks, []) { demand.is_met_by_stock(picks) }
  } by {
    prove every from, supply in demand.supplies {
      demand.taken(picks, from) <= supply.stock.value()
    } by {
      covered_is_met(demand, facts.needs([meal]), facts.held(), facts.placed([]), picks, from)
    }
  }
}

proof fn count_is_at_most(
  facts: Facts,
  recipes: [Recipe],
  eating: People,
  remedies: [Remedies],
  other: Portion,
) {
  require remedies.size == recipes.size
  require every at, recipe in recipes {
    are_all_remedies(facts, Meal { recipe, eating }, remedies[at])
  }

  claim recipes.count(recipe => facts.is_new(Meal { recipe, eating }, other))
    <= remedies.count(found => found.has_one_for(facts.published.place(other).shelf))

  if recipes.size > 0 {
    last = recipes.size - 1
    count_is_at_most(facts, recipes[..last], eating, remedies[..last], other)
  }
}
