// What cooking a meal takes from each row of a pantry.
import ./demand { Demand }
import ./fraction { Fraction }
import ./kitchen { Kitchen, Meal }
import ./measures { Held, Portion }

// A meal that's cooked has an amount for each row of the stock, in that row's unit. It's zero for a
// row that wasn't drawn on. One that's short has what to buy for it.
pub type Outcome = cooked(List<Fraction>) | short(List<Portion>)

// `stock` is the kitchen's own, in the order that it's to be used up.
pub fn cook(kitchen: Kitchen, stock: [Held], meal: Meal, picks: [Size]) -> Outcome {
  demand = kitchen.demand([meal])
  lacks = kitchen.portions_to_buy(demand, demand.shortfall(picks))
  if lacks.is_empty() { :cooked(use_up(kitchen, stock, demand, picks)) } else { :short(lacks) }
}

fn use_up(kitchen: Kitchen, stock: [Held], demand: Demand, picks: [Size]) -> List<Fraction> {
  var owed = demand.totals(picks), took = List<Fraction>()
  for row in stock {
    held = kitchen.measures.shelve_held(row)
    var amount = Fraction.of(0)
    if demand.supplies.find_where(supply => supply.shelf == held.shelf) is some(from) {
      there = held.size.numerator_over(demand.supplies[from].grains)
      used = if there.compare(owed[from]) < 0 { there } else { owed[from] }
      owed[from] = owed[from].checked_sub(used) else panic("no more is used than is owed")
      amount = row.amount.times(Fraction(used, there)).in_lowest_terms()
    }

    took.push(amount)
  }

  took
}
