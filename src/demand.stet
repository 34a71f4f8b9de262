// What some meals ask of a pantry. Each line of a recipe is a need, which can be met in several
// ways: the first is as it's written, and the others are its replacements. `picks` is a list that
// has the way that's chosen for each need.
part proofs/demand

import big { Nat }
import ./fraction { Fraction, Ratio }
import ./measures { Placed, Shelf, Shelved }
import ./rules

// The sizes of what's on each shelf, which may have been recorded in several units.
pub type Pantry = Map<Shelf, List<Fraction>>

// Each shelf is counted in grains of its own, which are so small that every amount on it is a whole
// number of them. `grains` is how many make one of its base unit.
pub data Supply { shelf: Shelf, grains: Nat, stock: Nat } where not grains.is_zero()

// `from` is the position of a supply, and `amount` is in its grains.
pub data Draw { from: Size, amount: Nat }
pub type Way = List<Draw>
pub type Need = List<Way>

pub data Demand { supplies: List<Supply>, needs: List<Need> }

// Each draw is exactly its part, from the one supply that's for that part's shelf.
pub spec fn Demand.stands_for(self, needs: [List<List<Placed>>]) -> Bool {
  @needs.size == needs.size
    and every at, need in needs { is_need_of(@supplies, @needs[at], need) }
    and has_each_shelf_once(@supplies)
}

pub spec fn has_each_shelf_once(supplies: [Supply]) -> Bool {
  every second in 0..supplies.size {
    every first in 0..second { supplies[first].shelf != supplies[second].shelf }
  }
}

spec fn is_need_of(supplies: [Supply], need: [Way], ways: [List<Placed>]) -> Bool {
  need.size == ways.size and every pick, parts in ways { is_way_of(supplies, need[pick], parts) }
}

spec fn is_way_of(supplies: [Supply], way: [Draw], parts: [Placed]) -> Bool {
  way.size == parts.size and every at, part in parts { is_draw_of(supplies, way[at], part) }
}

spec fn is_draw_of(supplies: [Supply], draw: Draw, part: Placed) -> Bool {
  supplies.get(draw.from) is some(supply)
    and supply.shelf == part.shelf
    and part.size.is_exactly(draw.amount.value(), supply.grains.value())
}

// Its stock is exactly the sum of these sizes.
pub spec fn Supply.holds(self, sizes: [Ratio]) -> Bool {
  grains = @grains.value()
  @stock.value() == sizes.sum(size => size.rounded_down(grains))
    and every size in sizes { size.is_exactly(size.rounded_down(grains), grains) }
}

pub spec fn Demand.has_stock(self, held: [Placed]) -> Bool {
  every supply in @supplies { supply.holds(rules.sizes_on(held, supply.shelf)) }
}

// How many of this supply's grains there are in those that are on its shelf.
pub spec fn Supply.counted(self, all: [Placed]) -> Int { rules.there(all, @shelf, @grains.value()) }

// It's a whole number of its supply's grains, or is nothing if it has no supply.
pub spec fn is_drawn_from(one: Placed, supplies: [Supply]) -> Bool {
  (one.size.is_exactly(0, 1) or any supply in supplies { supply.shelf == one.shelf })
    and every supply in supplies {
      supply.shelf != one.shelf or one.size.is_whole_in(supply.grains.value())
    }
}

pub spec fn sizes_in(pantry: Pantry, shelf: Shelf) -> List<Ratio> {
  (pantry.get(shelf) else []).map(size => size.value())
}

pub spec fn way_value(way: [Shelved]) -> List<Placed> { way.map(part => part.value()) }

pub spec fn need_value(need: [List<Shelved>]) -> List<List<Placed>> {
  need.map(way => way_value(way))
}

// A demand whose draws haven't been worked out yet. They take nearly all of its memory, so this
// can tell how large it will be before it's made.
pub type Outline {
  pub readonly needs: List<List<List<Shelved>>>,
  pub readonly supplies: List<Supply>,
  index: Index,
}
  claim @supplies.size == @index.shelves.size
    and every at, supply in @supplies { supply.shelf == @index.shelves[at] }

pub fn Outline.new(take needs: List<List<List<Shelved>>>, pantry: Pantry) -> Outline {
  claim result.needs == needs
  claim every supply in result.supplies { supply.holds(sizes_in(pantry, supply.shelf)) }

  var index = Index {}
  for need in needs {
    for way in need {
      for part in way { index.add(part) }
    }
  }

  supplies = List.filled_by(index.shelves.size, at => {
    supply_of(index.shelves[at], index.grains[at], pantry.get(index.shelves[at]) else [])
  })

  Outline { needs, supplies, index }
}

pub fn Outline.bytes_in_draws(self) -> Int {
  var bytes = 0
  for at, supply in @supplies { bytes += @index.draws[at] * supply.bytes_in_a_draw() }
  bytes
}

// A draw is about as long as its supply's grains, which grow with every new denominator on that
// shelf.
pub fn Supply.bytes_in_a_draw(self) -> Int { @grains.bit_length().ceil_div(8) }

pub fn Demand.new(take outline: Outline) -> Demand {
  claim result.stands_for(outline.needs.map(need => need_value(need)))
  claim result.supplies == outline.supplies

  Outline { needs, supplies, index } = take outline
  draws = needs.map(need => need.map(way => way.map(part => {
    from = index.positions.get(part.shelf) else panic("every shelf was given a position")
    Draw { from, amount: part.size.numerator_over(supplies[from].grains) }
  })))

  Demand { supplies, needs: draws }
}

// The shelves that are needed, each with the grains that its needs can be counted in, and how many
// draws there are on it.
type Index {
  positions: Map<Shelf, Size> = Map(),
  shelves: List<Shelf> = [],
  grains: List<Nat> = [],
  draws: List<Size> = [],
}
  claim every at, shelf in @shelves { @positions.get(shelf) == at }
  claim every shelf, at in @positions { @shelves.get(at) == shelf }

fn Index.add(edit self, part: Shelved) {
  if @positions.get(part.shelf) is some(at) {
    @grains[at] = part.size.common_denominator(@grains[at])
    @draws[at] += 1
    return
  }

  @positions[part.shelf] = @shelves.size
  @shelves.push(part.shelf)
  @grains.push(part.size.denominator)
  @draws.push(1)
}

fn supply_of(shelf: Shelf, take needed_grains: Nat, held: [Fraction]) -> Supply {
  claim result.shelf == shelf and result.holds(held.map(size => size.value()))

  var grains = needed_grains, stock = Nat.zero()
  for size in held { grains = size.common_denominator(grains) }
  for at, size in held {
    invariant if grains.value() > 0 {
      stock.value()
          == held[..at].map(done => done.value()).sum(done => done.rounded_down(grains.value()))
        and every done in held[..at] {
          done.value().is_exactly(done.value().rounded_down(grains.value()), grains.value())
        }
    }

    counted = size.numerator_over(grains)
    proof if grains.value() > 0 {
      fraction.needs_no_rounding(size.value(), counted.value(), grains.value())
    }

    stock = stock.add(counted)
  }

  Supply { shelf, grains, stock }
}

pub fn Demand.as_written(self) -> List<Size> { List.filled(@needs.size, 0) }
pub fn Demand.no_purchases(self) -> List<Nat> { List.filled(@supplies.size, Nat.zero()) }

// All that the picked ways take from one supply, whether directly or as part of a replacement.
pub spec fn Demand.taken(self, picks: [Size], from: Int) -> Int {
  range_list(0, @needs.size).sum(at => taken_by(picked(@needs, picks, at), from))
}

pub spec fn picked(needs: [Need], picks: [Size], at: Int) -> [Draw] {
  need = needs.get(at) else return []
  pick = picks.get(at) else return []
  need.get(pick) else []
}

pub spec fn taken_by(way: [Draw], from: Int) -> Int {
  claim result >= 0

  way.sum(draw => if draw.from == from { draw.amount.value() } else { 0 })
}

pub spec fn Demand.has_picks(self, picks: [Size]) -> Bool {
  picks.size == @needs.size and every at, need in @needs { picks[at] < need.size }
}

// Every need is met in one of its ways, and the stock and what's bought are enough for all of them.
pub spec fn Demand.is_met(self, picks: [Size], bought: [Nat]) -> Bool {
  @has_picks(picks) and bought.size == @supplies.size and every at, supply in @supplies {
    @taken(picks, at) <= supply.stock.value() + bought[at].value() * supply.grains.value()
  }
}

// With one unit less of anything that's bought, these picks would run short.
pub spec fn Demand.has_nothing_spare(self, picks: [Size], bought: [Nat]) -> Bool {
  bought.size == @supplies.size and every at, supply in @supplies {
    bought[at].value() == 0
      or @taken(picks, at) > supply.stock.value() + (bought[at].value() - 1) * supply.grains.value()
  }
}

// These picks take more of one supply than there is, even with what's bought.
pub spec fn Demand.runs_short(self, picks: [Size], bought: [Nat], from: Int) -> Bool {
  @supplies.get(from) is some(supply)
    and bought.get(from) is some(amount)
    and @taken(picks, from) > supply.stock.value() + amount.value() * supply.grains.value()
}

// Some picks are met if `amount` base units are bought for one shelf, and nothing else is.
pub spec fn Demand.is_helped_by(self, shelf: Shelf, amount: Int) -> Bool {
  any picks: List<Size> { @is_met_with(picks, shelf, amount) }
}

pub spec fn Demand.is_met_with(self, picks: [Size], shelf: Shelf, amount: Int) -> Bool {
  @has_picks(picks) and every at, supply in @supplies {
    @taken(picks, at)
      <= supply.stock.value()
        + if supply.shelf == shelf { amount * supply.grains.value() } else { 0 }
  }
}

pub spec fn Demand.is_possible(self) -> Bool {
  any picks: List<Size> { @is_met_by_stock(picks) }
}

pub spec fn Demand.is_met_by_stock(self, picks: [Size]) -> Bool {
  @has_picks(picks) and every at, supply in @supplies { @taken(picks, at) <= supply.stock.value() }
}

// These picks run short on no shelf but this one.
pub spec fn Demand.is_met_apart_from(self, picks: [Size], shelf: Shelf) -> Bool {
  @has_picks(picks) and every at, supply in @supplies {
    supply.shelf == shelf or @taken(picks, at) <= supply.stock.value()
  }
}

pub fn Demand.totals(self, picks: [Size]) -> List<Nat> {
  require picks.size == @needs.size
  claim result.size == @supplies.size
  claim every at, need in @needs { picks[at] < need.size }
  claim every from, total in result { total.value() == @taken(picks, from) }

  var totals = List.filled(@supplies.size, Nat.zero())
  for at, need in @needs {
    invariant every from, total in totals {
      total.value() == range_list(0, at).sum(done => taken_by(picked(@needs, picks, done), from))
    }

    add_draws(edit totals, need[picks[at]])
  }

  totals
}

fn add_draws(edit totals: List<Nat>, way: [Draw]) {
  claim totals.size == (old totals).size
  claim every from, total in totals {
    total.value() == (old totals)[from].value() + taken_by(way, from)
  }

  for draw in way { totals[draw.from] = totals[draw.from].add(draw.amount) }
}

// Returns how much to buy for each supply, in whole base units.
pub fn Demand.shortfall(self, picks: [Size]) -> List<Nat> {
  claim @is_met(picks, result)
  claim @has_nothing_spare(picks, result)

  totals = @totals(picks)
  List.filled_by(totals.size, at => @supplies[at].shortfall(totals[at]))
}

fn Supply.shortfall(self, total: Nat) -> Nat {
  claim total.value() <= @stock.value() + result.value() * @grains.value()
  claim result.value() == 0
    or total.value() > @stock.value() + (result.value() - 1) * @grains.value()

  missing = total.checked_sub(@stock) else return Nat.zero()
  Fraction(missing, @grains).round_up()
}

// Returns the grains that there are once this many base units have been bought.
pub fn Supply.after_buying(self, bought: Nat) -> Nat { @stock.add(bought.mul(@grains)) }
