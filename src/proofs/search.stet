// These lemmas show that a search gives up on a way only if no picks with that way could fit.
part of search

// The first need's way doesn't fit by itself.
proof fn way_is_blocked(
  needs: [Need],
  order: [Size],
  pick: Size,
  room: [Int],
  blocker: Size,
  blockers: Set<Size>,
) {
  require order.size > 0 and order[0] < needs.size and pick < needs[order[0]].size
  require blockers.has(blocker) and blocker < room.size
  require taken_by(needs[order[0]][pick], blocker) > room[blocker]
  claim every picks: List<Size> {
    if are_picks(needs, picks) and picks[order[0]] == pick {
      is_blocked(needs, order, room, blockers, picks)
    }
  }

  prove every picks: List<Size> {
    if are_picks(needs, picks) and picks[order[0]] == pick {
      is_blocked(needs, order, room, blockers, picks)
    }
  } by {
    first_and_rest(needs, order, picks, blocker)
  }
}

// The first need's way fits, but leaves too little for the rest.
proof fn rest_is_blocked(
  needs: [Need],
  order: [Size],
  pick: Size,
  before: [Int],
  after: [Int],
  later: Set<Size>,
  blockers: Set<Size>,
) {
  require order.size > 0 and order[0] < needs.size and pick < needs[order[0]].size
  require is_drawn(before, needs[order[0]][pick], after)
    and every from in later { blockers.has(from) }
  require every picks: List<Size> {
    if are_picks(needs, picks) { is_blocked(needs, order[1..], after, later, picks) }
  }

  claim every picks: List<Size> {
    if are_picks(needs, picks) and picks[order[0]] == pick {
      is_blocked(needs, order, before, blockers, picks)
    }
  }

  prove every picks: List<Size> {
    if are_picks(needs, picks) and picks[order[0]] == pick {
      is_blocked(needs, order, before, blockers, picks)
    }
  } by {
    prove is_blocked(needs, order[1..], after, later, picks)
    prove every from in later {
      order.sum(at => taken_by(picked(needs, picks, at), from))
        == taken_by(needs[order[0]][pick], from)
          + order[1..].sum(at => taken_by(picked(needs, picks, at), from))
    } by {
      first_and_rest(needs, order, picks, from)
    }
  }
}

// The rest lack something that the first need's way didn't take, so they'd lack it with any way.
proof fn every_way_is_blocked(
  needs: [Need],
  order: [Size],
  pick: Size,
  before: [Int],
  after: [Int],
  later: Set<Size>,
) {
  require order.size > 0 and order[0] < needs.size and pick < needs[order[0]].size
  require is_drawn(before, needs[order[0]][pick], after)
  require every draw in needs[order[0]][pick] { not later.has(draw.from) }
  require every picks: List<Size> {
    if are_picks(needs, picks) { is_blocked(needs, order[1..], after, later, picks) }
  }

  claim every picks: List<Size> {
    if are_picks(needs, picks) { is_blocked(needs, order, before, later, picks) }
  }

  prove every from in later { taken_by(needs[order[0]][pick], from) == 0 }
  prove every picks: List<Size> {
    if are_picks(needs, picks) { is_blocked(needs, order, before, later, picks) }
  } by {
    prove is_blocked(needs, order[1..], after, later, picks)
    prove every from in later {
      order.sum(at => taken_by(picked(needs, picks, at), from))
        >= order[1..].sum(at => taken_by(picked(needs, picks, at), from))
    } by {
      first_and_rest(needs, order, picks, from)
    }
  }
}

proof fn first_and_rest(needs: [Need], order: [Size], picks: [Size], from: Size) {
  require order.size > 0
  claim order[1..].sum(at => taken_by(picked(needs, picks, at), from)) >= 0
  claim order.sum(at => taken_by(picked(needs, picks, at), from))
    == taken_by(picked(needs, picks, order[0]), from)
      + order[1..].sum(at => taken_by(picked(needs, picks, at), from))
}

proof fn blocked_runs_short(
  demand: Demand,
  bought: [Nat],
  order: [Size],
  room: [Int],
  blockers: Set<Size>,
) {
  require is_permutation(order.map(at => Int(at)), range_list(0, demand.needs.size))
  require bought.size == demand.supplies.size and room.size == bought.size
  require every at, supply in demand.supplies {
    room[at] == supply.stock.value() + bought[at].value() * supply.grains.value()
  }

  require every picks: List<Size> {
    if are_picks(demand.needs, picks) { is_blocked(demand.needs, order, room, blockers, picks) }
  }

  claim every picks: List<Size> {
    if demand.has_picks(picks) {
      any from in blockers { demand.runs_short(picks, bought, from) }
    }
  }

  prove every picks: List<Size> {
    if demand.has_picks(picks) {
      any from in blockers { demand.runs_short(picks, bought, from) }
    }
  } by {
    prove is_blocked(demand.needs, order, room, blockers, picks)
    prove every from in blockers {
      order.sum(at => taken_by(picked(demand.needs, picks, at), from)) == demand.taken(picks, from)
    } by {
      permutation_sum(
        order.map(at => Int(at)),
        range_list(0, demand.needs.size),
        at => taken_by(picked(demand.needs, picks, at), from),
      )
    }
  }
}
