// Chooses a way to meet each need, so that they all fit the stock together. That's a knapsack
// problem, so a search has a limit on its steps, and says so if it ends without an answer.
part proofs/search

import big { Nat }
import ./demand { Demand, Draw, Need, picked, taken_by }

// One step looks at one draw or one supply.
pub data Effort { steps_left: Int }

// `impossible` has the supplies that got in the way. More of any other wouldn't help.
pub type Fit = found(List<Size>) | impossible(Set<Size>) | undecided

// Finds picks for which the stock is enough, once `bought` has been added to it. No replacement is
// picked for a need that could be met as it's written, given the other picks.
pub fn fit(demand: Demand, bought: [Nat], edit effort: Effort) -> Fit {
  require bought.size == demand.supplies.size
  claim if result is :found(picks) { demand.is_met(picks, bought) }

  // However the ways are picked, one of the supplies that it names runs short.
  claim if result is :impossible(blockers) {
    every picks: List<Size> {
      if demand.has_picks(picks) {
        any from in blockers { demand.runs_short(picks, bought, from) }
      }
    }
  }

  room = List.filled_by(bought.size, at => demand.supplies[at].after_buying(bought[at]))
  effort.steps_left -= room.size
  order = hardest_first(demand.needs, room, edit effort)

  spec at_first = counts(room)
  var search = Search { room, picks: demand.as_written() }
  outcome = search.meet(demand.needs, order, edit effort)
  if outcome is :found(picks) and not is_enough(demand, picks, bought) {
    panic("the search's picks don't fit")
  }

  proof if outcome is :impossible(blockers) {
    blocked_runs_short(demand, bought, order, at_first, blockers)
  }

  outcome
}

pub fn is_enough(demand: Demand, picks: [Size], bought: [Nat]) -> Bool {
  require bought.size == demand.supplies.size
  claim if result { demand.is_met(picks, bought) }

  missing = demand.shortfall(picks)
  every at in 0..missing.size { missing[at].compare(bought[at]) <= 0 }
}

// Moves each need to its earliest way that fits beside the others, until none can move. This
// counts exactly, where `Guesser.use_earliest_ways` has the guesser's rounded amounts.
pub fn earliest_ways(demand: Demand, picks: [Size], bought: [Nat]) -> List<Size> {
  proved require demand.is_met(picks, bought)
  claim demand.is_met(result, bought)

  room = List.filled_by(bought.size, at => demand.supplies[at].after_buying(bought[at]))
  var search = Search { room, picks: copy picks }
  for at, need in demand.needs { _ = search.draw_all(need[picks[at]]) }
  loop {
    before = copy search.picks
    for at, need in demand.needs {
      if search.picks[at] == 0 { continue }
      search.put_back(need[search.picks[at]])
      search.picks[at] = 0
      while search.draw_all(need[search.picks[at]]) is not none { search.picks[at] += 1 }
    }

    if search.picks == before { break }
  }

  if not is_enough(demand, search.picks, bought) { panic("the earlier ways don't fit") }
  search.picks
}

// Needs with no choice come first, so that a dead end is met early. Then come the ingredients with
// the most needs, each with its largest first. The needs of one ingredient are kept together, so
// that backing up among them has little else to redo.
fn hardest_first(needs: [Need], room: [Nat], edit effort: Effort) -> List<Size> {
  claim is_permutation(result.map(at => Int(at)), range_list(0, needs.size))

  ranks = forced_ranks(needs, room, edit effort)
  var rivals = List.filled(room.size, 0)
  for at, need in needs {
    if ranks[at] == needs.size { rivals[need[0][0].from] += 1 }
  }

  var order = List<Size>.filled_by(needs.size, at => at)
  prove order.map(at => Int(at)) == range_list(0, needs.size)
  order.sort_with((first, second) => {
    if ranks[first] != ranks[second] { return ranks[first] < ranks[second] }
    (a, b) = (needs[first][0][0], needs[second][0][0])
    if a.from == b.from { return a.amount.compare(b.amount) > 0 }
    (-rivals[a.from], a.from) < (-rivals[b.from], b.from)
  })

  order
}

// Numbers the needs that have no choice. What one of them has to take may leave another with none,
// which then comes after it. The rest all get `needs.size`.
fn forced_ranks(needs: [Need], room: [Nat], edit effort: Effort) -> List<Size> {
  var ranks = List<Size>.filled(needs.size, needs.size), forced: Size = 0
  var trial = Search { room: copy room, picks: [] }
  while effort.steps_left > 0 {
    forced_before = forced
    for at, need in needs {
      if ranks[at] < needs.size { continue }
      effort.steps_left -= need.sum(way => way.size)
      if need.count(way => trial.has_room_for(way)) > 1 { continue }

      ranks[at] = forced
      forced += 1
      if not need.any(way => trial.draw_all(way) is none) { return ranks }
    }

    if forced == forced_before { break }
  }

  ranks
}

// `room` is what's left of each supply after the ways that are picked so far.
type Search { room: List<Nat>, picks: List<Size> }

spec fn counts(room: [Nat]) -> List<Int> { room.map(left => left.value()) }

// With these picks, the needs in `order` take more of one of the blockers than there's room for.
spec fn is_blocked(
  needs: [Need],
  order: [Size],
  room: [Int],
  blockers: Set<Size>,
  picks: [Size],
) -> Bool {
  any from in blockers {
    from < room.size and order.sum(at => taken_by(picked(needs, picks, at), from)) > room[from]
  }
}

spec fn are_picks(needs: [Need], picks: [Size]) -> Bool {
  picks.size == needs.size and every at, need in needs { picks[at] < need.size }
}

// Meets the needs in `order`. If that's impossible, `room` is left as it was.
// allow(deep-input): It goes one level deeper for each need, and the quotas allow 1,200.
fn Search.meet(edit self, needs: [Need], order: [Size], edit effort: Effort) -> Fit {
  claim terminates
  claim if result is :impossible(_) { counts(@room) == counts(old @room) }
  claim if result is :impossible(blockers) {
    every picks: List<Size> {
      if are_picks(needs, picks) { is_blocked(needs, order, counts(old @room), blockers, picks) }
    }
  }

  at = order.first() else return :found(@picks)
  spec before = counts(@room)
  var blockers = Set<Size>()
  for pick, way in needs[at] {
    invariant counts(@room) == before
    invariant every picks: List<Size> {
      if are_picks(needs, picks) and picks[at] < pick {
        is_blocked(needs, order, before, blockers, picks)
      }
    }

    if effort.steps_left <= 0 { return :undecided }
    effort.steps_left -= way.size
    if @draw_all(way) is some(blocker) {
      blockers.add(blocker)
      continue
    }

    spec after = counts(@room)
    @picks[at] = pick
    outcome = @meet(needs, order[1..], edit effort)
    :impossible(later_blockers) = outcome else return outcome
    @put_back(way)

    // If this way took nothing that the later needs lacked, no other way will help them.
    if not way.any(draw => later_blockers.has(draw.from)) {
      proof every_way_is_blocked(needs, order, pick, before, after, later_blockers)
      return outcome
    }

    effort.steps_left -= later_blockers.size
    blockers.add_all(later_blockers)
    proof rest_is_blocked(needs, order, pick, before, after, later_blockers, blockers)
  }

  :impossible(blockers)
}

fn Search.has_room_for(self, way: [Draw]) -> Bool {
  way.all(draw => draw.amount.compare(@room[draw.from]) <= 0)
}

spec fn is_drawn(before: [Int], way: [Draw], after: [Int]) -> Bool {
  after.size == before.size
    and every from, left in after { left == before[from] - taken_by(way, from) }
}

// Takes all of a way's draws, or else takes nothing and returns the supply that ran out.
fn Search.draw_all(edit self, way: [Draw]) -> Size? {
  claim match result {
    some(from) => counts(@room) == counts(old @room)
      and from < @room.size
      and taken_by(way, from) > @room[from].value()
    none => is_drawn(counts(old @room), way, counts(@room))
  }

  for at, draw in way {
    invariant is_drawn(counts(old @room), way[..at], counts(@room))

    @room[draw.from] = @room[draw.from].checked_sub(draw.amount) else {
      @put_back(way[..at])
      return draw.from
    }
  }

  none
}

fn Search.put_back(edit self, draws: [Draw]) {
  claim is_drawn(counts(@room), draws, counts(old @room))

  for draw in draws { @room[draw.from] = @room[draw.from].add(draw.amount) }
}
