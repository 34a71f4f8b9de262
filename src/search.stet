// Chooses a way to meet each need, so that they all fit the stock together. That's a knapsack
// problem, so a search has a limit on its steps, and says so if it ends without an answer.
import big { Nat }
import ./demand { Demand, Draw, Need }

// One step looks at one draw or one supply.
pub data Effort { steps_left: Int }

// `impossible` has the supplies that got in the way. More of any other wouldn't help.
pub type Fit = found(List<Size>) | impossible(Set<Size>) | undecided

// Finds picks for which the stock is enough, once `bought` has been added to it. No replacement is
// picked for a need that could be met as it's written, given the other picks.
pub fn fit(demand: Demand, bought: [Nat], edit effort: Effort) -> Fit {
  require bought.size == demand.supplies.size
  claim if result is :found(picks) { demand.is_met(picks, bought) }

  room = List.filled_by(bought.size, at => demand.supplies[at].after_buying(bought[at]))
  effort.steps_left -= room.size
  order = hardest_first(demand.needs, room, edit effort)

  var search = Search { room, picks: demand.as_written() }
  outcome = search.meet(demand.needs, order, edit effort)
  if outcome is :found(picks) and not is_enough(demand, picks, bought) {
    panic("the search's picks don't fit")
  }

  outcome
}

fn is_enough(demand: Demand, picks: [Size], bought: [Nat]) -> Bool {
  require bought.size == demand.supplies.size
  claim if result { demand.is_met(picks, bought) }

  missing = demand.shortfall(picks)
  every at in 0..missing.size { missing[at].compare(bought[at]) <= 0 }
}

// Needs with no choice come first, so that a dead end is met early. Then come the ingredients with
// the most needs, each with its largest first. The needs of one ingredient are kept together, so
// that backing up among them has little else to redo.
fn hardest_first(needs: [Need], room: [Nat], edit effort: Effort) -> List<Size> {
  var order = List<Size>(), open = List<Size>.filled_by(needs.size, at => at)
  var trial = Search { room: copy room, picks: [] }

  // What one need has to take may leave another with no choice.
  while effort.steps_left > 0 {
    var still_open = List<Size>()
    for done, at in open {
      effort.steps_left -= needs[at].sum(way => way.size)
      if needs[at].count(way => trial.has_room_for(way)) > 1 {
        still_open.push(at)
        continue
      }

      order.push(at)
      if not needs[at].any(way => trial.draw_all(way) is none) {
        return order + still_open + open[done + 1..]
      }
    }

    if still_open.size == open.size { break }
    open = still_open
  }

  var counts = List.filled(room.size, 0)
  for at in open { counts[needs[at][0][0].from] += 1 }
  open.sort_with((first, second) => {
    (a, b) = (needs[first][0][0], needs[second][0][0])
    if a.from == b.from { return a.amount.compare(b.amount) > 0 }
    (-counts[a.from], a.from) < (-counts[b.from], b.from)
  })

  order + open
}

// `room` is what's left of each supply after the ways that are picked so far.
type Search { room: List<Nat>, picks: List<Size> }

// Meets the needs in `order`. If that's impossible, `room` is left as it was.
// allow(deep-input): It goes one level deeper for each need, and the quotas allow 1,200.
fn Search.meet(edit self, needs: [Need], order: [Size], edit effort: Effort) -> Fit {
  claim terminates

  at = order.first() else return :found(@picks)
  var blockers = Set<Size>()
  for pick, way in needs[at] {
    if effort.steps_left <= 0 { return :undecided }
    effort.steps_left -= way.size
    if @draw_all(way) is some(blocker) {
      blockers.add(blocker)
      continue
    }

    @picks[at] = pick
    outcome = @meet(needs, order[1..], edit effort)
    :impossible(later_blockers) = outcome else return outcome
    @put_back(way)

    // If this way took nothing that the later needs lacked, no other way will help them.
    if not way.any(draw => later_blockers.has(draw.from)) { return outcome }
    effort.steps_left -= later_blockers.size
    blockers.add_all(later_blockers)
  }

  :impossible(blockers)
}

fn Search.has_room_for(self, way: [Draw]) -> Bool {
  way.all(draw => draw.amount.compare(@room[draw.from]) <= 0)
}

// Takes all of a way's draws, or else takes nothing and returns the supply that ran out.
fn Search.draw_all(edit self, way: [Draw]) -> Size? {
  for at, draw in way {
    @room[draw.from] = @room[draw.from].checked_sub(draw.amount) else {
      @put_back(way[..at])
      return draw.from
    }
  }

  none
}

fn Search.put_back(edit self, draws: [Draw]) {
  for draw in draws { @room[draw.from] = @room[draw.from].add(draw.amount) }
}
