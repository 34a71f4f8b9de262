// These lemmas show that an amount which a search couldn't lower is as low as it can be.
part of purchases

proof fn stays_settled(demand: Demand, before: [Nat], after: [Nat]) {
  require is_within(after, before)
  claim every at in 0..after.size {
    if is_settled(demand, before, at) { is_settled(demand, after, at) }
  }
}

proof fn too_little(demand: Demand, limits: [Nat], allowed: [Nat], at: Size, blockers: Set<Size>) {
  require at < limits.size and allowed.size == limits.size
  require every other in 0..limits.size { other == at or allowed[other] == limits[other] }
  require every picks: List<Size> {
    if demand.has_picks(picks) {
      any from in blockers { demand.runs_short(picks, allowed, from) }
    }
  }

  claim takes_at_least(demand, limits, at, allowed[at].value() + 1)
}

proof fn plenty_is_no_help(demand: Demand, allowed: [Nat], at: Size, blockers: Set<Size>) {
  require has_each_shelf_once(demand.supplies)
    and at < demand.supplies.size
    and allowed.size == demand.supplies.size
  require every picks: List<Size> {
    demand.taken(picks, at) <= allowed[at].value() * demand.supplies[at].grains.value()
  }

  require every picks: List<Size> {
    if demand.has_picks(picks) {
      any from in blockers { demand.runs_short(picks, allowed, from) }
    }
  }

  claim every picks: List<Size> {
    not demand.is_met_apart_from(picks, demand.supplies[at].shelf)
  }
}
