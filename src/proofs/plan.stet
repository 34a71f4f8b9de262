// These lemmas show that an amount which a search couldn't lower is as low as it can be.
part of plan

pub proof fn stays_settled(demand: Demand, before: [Nat], after: [Nat]) {
  require is_within(after, before)
  claim every at in 0..after.size {
    if is_settled(demand, before, at) { is_settled(demand, after, at) }
  }
}

proof fn too_little(demand: Demand, limits: [Nat], allowed: [Nat], at: Size, blockers: Set<Size>) {
  require at < limits.size and allowed.size == limits.size
  require every other in 0..limits.size { other == at or allowed[other] == limits[other] }
  require every picks: List<Size> {
    if demand.has_picks(picks) {
      any from in blockers { demand.runs_short(picks, allowed, from) }
    }
  }

  claim takes_at_least(demand, limits, at, allowed[at].value() + 1)
}
