// What cooking a meal takes from each row of a pantry.
part proofs/cooking

import big { Nat }
import ./advice { can_cook_after_buying }
import ./demand {
  Demand, Supply, covered_is_met, has_each_shelf_once, is_drawn_from, taken_is_all_used,
}
import ./fraction { Fraction, Ratio }
import ./kitchen { Kitchen, Meal }
import ./measures { Held, Measures, Placed, Portion, Published, scales_with_amount }
import ./rules { Facts, is_part_of }

// A meal that's cooked has what it took from each row of the stock, which is zero for one that it
// didn't draw on. One that's short has what to buy for it.
pub type Outcome = cooked(List<Held>) | short(List<Portion>)

// The stock is used up in its order.
pub fn cook(kitchen: Kitchen, stock: [Held], meal: Meal, picks: [Size]) -> Outcome {
  proved require kitchen.facts.stock == stock

  // It's refused only if it can't be cooked that way, and then buying what it lacks is enough.
  claim (result is :cooked(_)) == kitchen.facts.can_cook([meal], picks, [])
  claim if result is :short(lacks) { kitchen.facts.can_cook([meal], picks, lacks) }

  // It takes no more and no less than it uses, and no row gives more than it has.
  claim if result is :cooked(took) { kitchen.facts.uses_exactly([meal], picks, took) }
  claim if result is :cooked(took) {
    took.size == stock.size and every at, row in stock { is_part_of(took[at], row) }
  }

  demand = Demand(kitchen.outline([meal]))
  missing = demand.shortfall(picks)
  lacks = kitchen.portions_to_buy(demand, missing)
  proof can_cook_after_buying(kitchen.facts, [meal], demand, picks, missing, lacks)
  if not lacks.is_empty() {
    proof missing_is_short(kitchen.facts, [meal], demand, picks, missing)
    return :short(lacks)
  }

  took = use_up(kitchen.measures, stock, demand.supplies, demand.totals(picks))
  proof taken_is_all_used(
    demand,
    kitchen.facts.needs([meal]),
    kitchen.facts.published.place_all(took),
    picks,
  )

  :cooked(took)
}

// `totals` has how many grains to take from each supply.
fn use_up(measures: Measures, stock: [Held], supplies: [Supply], totals: [Nat]) -> List<Held> {
  spec published = measures.published
  proved require has_each_shelf_once(supplies) and totals.size == supplies.size
  proved require every from, supply in supplies {
    totals[from].value() <= supply.counted(published.place_all(stock))
  }

  claim result.size == stock.size and every at, row in stock { is_part_of(result[at], row) }
  claim every one in published.place_all(result) { is_drawn_from(one, supplies) }
  claim every from, supply in supplies {
    supply.counted(published.place_all(result)) == totals[from].value()
  }

  var owed = copy totals, took = List<Held>()
  for at, row in stock {
    invariant took.size == at and owed.size == supplies.size
    invariant every done in 0..at { is_part_of(took[done], stock[done]) }
    invariant every one in took { is_drawn_from(published.place_held(one), supplies) }
    invariant every from, supply in supplies {
      is_owed(published, supply, totals[from].value(), owed[from].value(), stock[..at], took)
    }

    part = draw_on(measures, row, supplies, edit owed)
    prove stock[..at + 1] == stock[..at] + [row]
    prove every from, supply in supplies {
      is_owed(
        published,
        supply,
        totals[from].value(),
        owed[from].value(),
        stock[..at + 1],
        took + [part],
      )
    } by {
      counts_one_more(published, supply, stock[..at], row)
      counts_one_more(published, supply, took, part)
    }

    took.push(part)
  }

  took
}

// What's been taken and what's owed make the total, and something is owed only if all was taken.
spec fn is_owed(
  published: Published,
  supply: Supply,
  total: Int,
  owed: Int,
  seen: [Held],
  took: [Held],
) -> Bool {
  taken = supply.counted(published.place_all(took))
  taken + owed == total and (owed == 0 or taken == supply.counted(published.place_all(seen)))
}

spec fn grains_in(one: Placed, supply: Supply) -> Int {
  if one.shelf == supply.shelf { one.size.rounded_down(supply.grains.value()) } else { 0 }
}

// Takes all that's still owed from the row's shelf, or the whole row if that's less.
fn draw_on(measures: Measures, row: Held, supplies: [Supply], edit owed: List<Nat>) -> Held {
  spec published = measures.published
  proved require has_each_shelf_once(supplies) and owed.size == supplies.size
  claim is_part_of(result, row) and is_drawn_from(published.place_held(result), supplies)
  claim owed.size == supplies.size and every from, supply in supplies {
    taken = grains_in(published.place_held(result), supply)
    taken == min(grains_in(published.place_held(row), supply), (old owed)[from].value())
      and owed[from].value() == (old owed)[from].value() - taken
  }

  held = measures.shelve_held(row)
  from = supplies.find_where(supply => supply.shelf == held.shelf) else {
    proof none_is_nothing(published, row, Ratio { top: 0, bottom: 1 })
    return Held { ..row, amount: Fraction.of(0) }
  }

  whole = held.size.numerator_over(supplies[from].grains)
  used = if whole.compare(owed[from]) < 0 { whole } else { owed[from] }
  owed[from] = owed[from].checked_sub(used) else panic("no more is used than is owed")
  share = Fraction(used, whole)
  part = Held { ..row, amount: row.amount.times(share).in_lowest_terms() }
  proof share_is_exact(
    published,
    row,
    part,
    share.value().top,
    share.value().bottom,
    supplies[from].grains.value(),
  )
  part
}
