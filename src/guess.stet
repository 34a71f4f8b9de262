// Looks for picks by trial and error, where search.stet has run out of steps. That search can spend
// them all on the last few needs when it's an early pick that's wrong, whereas this one changes
// whichever pick helps most. It can't show that nothing fits, and what it finds is checked.
import big { Nat }
import random
import ./demand { Demand }
import ./search { Effort }

// Amounts are rounded down to this many bits of the largest draw on their supply. So shortages of
// different things can be compared, and what fits exactly still fits.
const precision = 24

data Load { from: Size, size: Int }

pub type Guesser {
  needs: List<List<List<Load>>>,
  largest: List<Nat>,       // For each supply, its largest draw
  users: List<List<Size>>,  // and the needs that have a choice, and may draw on it.
}

pub fn Guesser.new(demand: Demand) -> Guesser {
  var largest = List.filled(demand.supplies.size, Nat.from_u64(1))
  var users = List.filled(demand.supplies.size, List<Size>())
  for at, need in demand.needs {
    for draw in need.flat_map(way => way) {
      if draw.amount.compare(largest[draw.from]) > 0 { largest[draw.from] = draw.amount }
      if need.size > 1 and users[draw.from].last() != at { users[draw.from].push(at) }
    }
  }

  needs = demand.needs.map(need => need.map(way => way.map(draw => {
    Load { from: draw.from, size: scaled(draw.amount, largest[draw.from]) }
  })))

  Guesser { needs, largest, users }
}

// A stock that's too large for the result is more than any list could use up.
fn scaled(amount: Nat, largest: Nat) -> Int {
  division = amount.shl(precision).div_rem(largest) else panic("the largest draw is at least one")
  Int(min(division.quotient.to_u64() else u64.max_value(), 1 << 62))
}

// Finds picks for which the stock is enough, once `bought` has been added to it. They depend only
// on that total. No need could go back to how it's written, or to an older replacement.
pub fn Guesser.fit(self, demand: Demand, bought: [Nat], steps: Int) -> List<Size>? {
  require bought.size == demand.supplies.size
  claim if result is some(picks) { demand.is_met(picks, bought) }

  left = List.filled_by(bought.size, at => {
    scaled(demand.supplies[at].after_buying(bought[at]), @largest[at])
  })

  var shelves = Shelves { left, weights: List.filled(left.size, 1) }
  var picks = try @end_shortages(edit shelves, steps)
  @use_earliest_ways(edit shelves, edit picks)
  if search.is_enough(demand, picks, bought) { picks } else { none }
}

// What's left of each supply, which is below zero if it's short, and how much that shortage counts.
data Shelves { left: List<Int>, weights: List<Int> }

// These return how much worse the shortages got.
fn Shelves.draw(edit self, way: [Load]) -> Int { @add(way, -1) }
fn Shelves.put_back(edit self, way: [Load]) -> Int { @add(way, 1) }

fn Shelves.add(edit self, way: [Load], sign: Int) -> Int {
  var harm = 0
  for load in way {
    before = @left[load.from]
    @left[load.from] += sign * load.size
    harm += @weights[load.from] * (min(before, 0) - min(@left[load.from], 0))
  }

  harm
}

data Move { at: Size, pick: Size, harm: Int }

// Starts from the recipes as they're written, and moves one need at a time off a supply that's
// short. Where no move helps, that shortage counts for more from then on, and any move is made.
// That also happens now and then where one does help, or it could keep undoing the same move.
fn Guesser.end_shortages(self, edit shelves: Shelves, steps: Int) -> List<Size>? {
  var picks = List<Size>.filled(@needs.size, 0), effort = Effort { steps_left: steps }
  for need in @needs { _ = shelves.draw(need[0]) }

  var rng = random.new(0)  // The same question has to get the same answer.
  supplies = List<Size>.filled_by(@users.size, at => at)
  while effort.steps_left > 0 {
    effort.steps_left -= supplies.size
    short = rng.choice(supplies.filter(at => shelves.left[at] < 0)) else return picks
    moves = @moves_off(short, picks, edit shelves, edit effort)
    var move = try moves.min_by(one => one.harm)
    if move.harm >= 0 or rng.below(10) == 0 {
      shelves.weights[short] += 1
      move = moves[rng.below(moves.size)]
    }

    _ = shelves.put_back(@needs[move.at][picks[move.at]])
    _ = shelves.draw(@needs[move.at][move.pick])
    picks[move.at] = move.pick
  }

  none
}

// Tries every other way for each need that now draws on this supply. It leaves `shelves` as it was.
fn Guesser.moves_off(
  self,
  supply: Size,
  picks: [Size],
  edit shelves: Shelves,
  edit effort: Effort,
) -> List<Move> {
  var moves = List<Move>()
  for at in @users[supply] {
    current = @needs[at][picks[at]]
    effort.steps_left -= current.size
    if not current.any(load => load.from == supply) { continue }

    relief = shelves.put_back(current)
    for pick, way in @needs[at] {
      if pick == picks[at] { continue }
      effort.steps_left -= way.size
      moves.push(Move { at, pick, harm: relief + shelves.draw(way) })
      _ = shelves.put_back(way)
    }

    _ = shelves.draw(current)
  }

  moves
}

// Nothing is short, so a need's own way fits, and each change is to an earlier one.
//
// It's `search.earliest_ways` on rounded amounts, and neither can stand in for the other. That one
// panics unless the picks fit exactly, which a guess's may not, and would work on long numbers for
// each of a list's hundreds of guesses. This one may take a way that only fits once it's rounded.
fn Guesser.use_earliest_ways(self, edit shelves: Shelves, edit picks: List<Size>) {
  loop {
    before = copy picks
    for at, need in @needs {
      _ = shelves.put_back(need[picks[at]])
      picks[at] = 0
      while shelves.draw(need[picks[at]]) > 0 {
        _ = shelves.put_back(need[picks[at]])
        picks[at] += 1
      }
    }

    if picks == before { return }
  }
}
