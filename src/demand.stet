// What some meals ask of a pantry. Each line of a recipe is a need, which can be met in several
// ways: the first is as it's written, and the others are its replacements. `picks` is a list that
// has the way that's chosen for each need.
import big { Nat }
import ./fraction { Fraction }
import ./measures { Shelf, Shelved }

// The sizes of what's on each shelf, which may have been recorded in several units.
pub type Pantry = Map<Shelf, List<Fraction>>

// Each shelf is counted in grains of its own, which are so small that every amount on it is a whole
// number of them. `grains` is how many make one of its base unit.
pub data Supply { shelf: Shelf, grains: Nat, stock: Nat }

// `from` is the position of a supply, and `amount` is in its grains.
pub data Draw { from: Size, amount: Nat }
pub type Way = List<Draw>
pub type Need = List<Way>

pub data Demand { supplies: List<Supply>, needs: List<Need> }

pub fn Demand.new(needs: [List<List<Shelved>>], pantry: Pantry) -> Demand {
  var positions = Map<Shelf, Size>(), grains = List<Nat>()
  for need in needs {
    for way in need {
      for part in way {
        at = positions.get_or_insert(part.shelf, grains.size)
        if at == grains.size {
          grains.push(part.size.denominator)
        } else {
          grains[at] = part.size.common_denominator(grains[at])
        }
      }
    }
  }

  var supplies = List<Supply>()
  for shelf, at in positions {
    supplies.push(supply_of(shelf, grains[at], pantry.get(shelf) else []))
  }

  draws = needs.map(need => need.map(way => way.map(part => {
    from = positions.get(part.shelf) else panic("every shelf was given a position")
    Draw { from, amount: part.size.numerator_over(supplies[from].grains) }
  })))

  Demand { supplies, needs: draws }
}

fn supply_of(shelf: Shelf, take needed_grains: Nat, held: [Fraction]) -> Supply {
  var grains = needed_grains, stock = Nat.zero()
  for size in held { grains = size.common_denominator(grains) }
  for size in held { stock = stock.add(size.numerator_over(grains)) }
  Supply { shelf, grains, stock }
}

pub fn Demand.as_written(self) -> List<Size> { List.filled(@needs.size, 0) }
pub fn Demand.no_purchases(self) -> List<Nat> { List.filled(@supplies.size, Nat.zero()) }

// All that the picked ways take from one supply, whether directly or as part of a replacement.
pub spec fn Demand.taken(self, picks: [Size], from: Int) -> Int {
  range_list(0, @needs.size).sum(at => taken_by(picked(@needs, picks, at), from))
}

spec fn picked(needs: [Need], picks: [Size], at: Int) -> [Draw] {
  need = needs.get(at) else return []
  pick = picks.get(at) else return []
  need.get(pick) else []
}

spec fn taken_by(way: [Draw], from: Int) -> Int {
  way.sum(draw => if draw.from == from { draw.amount.value() } else { 0 })
}

// Every need is met in one of its ways, and the stock and what's bought are enough for all of them.
pub spec fn Demand.is_met(self, picks: [Size], bought: [Nat]) -> Bool {
  picks.size == @needs.size
    and bought.size == @supplies.size
    and every at, need in @needs { picks[at] < need.size }
    and every at, supply in @supplies {
      @taken(picks, at) <= supply.stock.value() + bought[at].value() * supply.grains.value()
    }
}

fn Demand.totals(self, picks: [Size]) -> List<Nat> {
  require picks.size == @needs.size
  claim result.size == @supplies.size
  claim every at, need in @needs { picks[at] < need.size }
  claim every from, total in result { total.value() == @taken(picks, from) }

  var totals = List.filled(@supplies.size, Nat.zero())
  for at, need in @needs {
    invariant every from, total in totals {
      total.value() == range_list(0, at).sum(done => taken_by(picked(@needs, picks, done), from))
    }

    add_draws(edit totals, need[picks[at]])
  }

  totals
}

fn add_draws(edit totals: List<Nat>, way: [Draw]) {
  claim totals.size == (old totals).size
  claim every from, total in totals {
    total.value() == (old totals)[from].value() + taken_by(way, from)
  }

  for draw in way { totals[draw.from] = totals[draw.from].add(draw.amount) }
}

// Returns how much to buy for each supply, in whole base units.
pub fn Demand.shortfall(self, picks: [Size]) -> List<Nat> {
  claim @is_met(picks, result)

  // With one unit less of anything, these picks would run short.
  claim every at, supply in @supplies {
    result[at].value() == 0
      or @taken(picks, at) > supply.stock.value() + (result[at].value() - 1) * supply.grains.value()
  }

  totals = @totals(picks)
  List.filled_by(totals.size, at => @supplies[at].shortfall(totals[at]))
}

fn Supply.shortfall(self, total: Nat) -> Nat {
  claim total.value() <= @stock.value() + result.value() * @grains.value()
  claim result.value() == 0
    or total.value() > @stock.value() + (result.value() - 1) * @grains.value()

  missing = total.checked_sub(@stock) else return Nat.zero()
  Fraction(missing, @grains).round_up()
}

// Returns the grains that there are once this many base units have been bought.
pub fn Supply.after_buying(self, bought: Nat) -> Nat { @stock.add(bought.mul(@grains)) }
