// These lemmas show that a search gives up on a way only if no picks with that way could fit.
part of search

// The first need's way fits, but leaves too little for the rest.
proof fn rest_is_blocked(
  needs: [Need],
  order: [Size],
  pick: Size,
  before: [Int],
  after: [Int],
  later: Set<Size>,
  blockers: Set<Size>,
) {
  require order.size > 0 and order[0] < needs.size and pick < needs[order[0]].size
  require is_drawn(before, needs[order[0]][pick], after)
    and every from in later { blockers.has(from) }
  require every picks: List<Size> {
    if are_picks(needs, picks) { is_blocked(needs, order[1..], after, later, picks) }
  }

  claim every picks: List<Size> {
    if are_picks(needs, picks) and picks[order[0]] == pick {
      is_blocked(needs, order, before, blockers, picks)
    }
  }
}

// The rest lack something that the first need's way didn't take, so they'd lack it with any way.
proof fn every_way_is_blocked(
  needs: [Need],
  order: [Size],
  pick: Size,
  before: [Int],
  after: [Int],
  later: Set<Size>,
) {
  require order.size > 0 and order[0] < needs.size and pick < needs[order[0]].size
  require is_drawn(before, needs[order[0]][pick], after)
  require every draw in needs[order[0]][pick] { not later.has(draw.from) }
  require every picks: List<Size> {
    if are_picks(needs, picks) { is_blocked(needs, order[1..], after, later, picks) }
  }

  claim every picks: List<Size> {
    if are_picks(needs, picks) { is_blocked(needs, order, before, later, picks) }
  }
}

proof fn blocked_runs_short(
  demand: Demand,
  bought: [Nat],
  order: [Size],
  room: [Int],
  blockers: Set<Size>,
) {
  require is_permutation(order.map(at => Int(at)), range_list(0, demand.needs.size))
  require bought.size == demand.supplies.size and room.size == bought.size
  require every at, supply in demand.supplies {
    room[at] == supply.stock.value() + bought[at].value() * supply.grains.value()
  }

  require every picks: List<Size> {
    if are_picks(demand.needs, picks) { is_blocked(demand.needs, order, room, blockers, picks) }
  }

  claim every picks: List<Size> {
    if demand.has_picks(picks) {
      any from in blockers { demand.runs_short(picks, bought, from) }
    }
  }

  prove every picks: List<Size> {
    if demand.has_picks(picks) {
      any from in blockers { demand.runs_short(picks, bought, from) }
    }
  } by {
    prove every from in blockers {
      order.sum(at => taken_by(picked(demand.needs, picks, at), from)) == demand.taken(picks, from)
    } by {
      permutation_sum(
        order.map(at => Int(at)),
        range_list(0, demand.needs.size),
        at => taken_by(picked(demand.needs, picks, at), from),
      )
    }
  }
}
