// Finds the needs that the stock is sure to cover. That takes no search, so it works on a list of
// any length.
import big { Nat }
import ./demand { Demand, Draw, Need }

// For each need that has one, a way whose parts are in stock however the other needs are met.
pub type SureWays = Map<Size, Size>

pub fn sure_ways(demand: Demand) -> SureWays {
  var most_by_all = List.filled(demand.supplies.size, Nat.zero())
  for need in demand.needs {
    for from, most in most_by_supply(need) { most_by_all[from] = most_by_all[from].add(most) }
  }

  var sure: SureWays = Map()
  for at, need in demand.needs {
    own_most = most_by_supply(need)
    found = need.find_where(way => by_supply(way).all((from, amount) => {
      own = own_most.get(from) else panic("one of its ways draws on that")
      most_by_all[from].add(amount).compare(demand.supplies[from].stock.add(own)) <= 0
    }))

    if found is some(pick) { sure[at] = pick }
  }

  sure
}

// Two of a way's parts may be the same thing.
fn by_supply(way: [Draw]) -> Map<Size, Nat> {
  var totals = Map<Size, Nat>()
  for draw in way {
    edit total = totals.get_or_insert(draw.from, Nat.zero())
    total = total.add(draw.amount)
  }

  totals
}

// The most that any one of its ways takes from each supply.
fn most_by_supply(need: Need) -> Map<Size, Nat> {
  var largest = Map<Size, Nat>()
  for way in need {
    for from, amount in by_supply(way) {
      edit most = largest.get_or_insert(from, Nat.zero())
      if amount.compare(most) > 0 { most = amount }
    }
  }

  largest
}
