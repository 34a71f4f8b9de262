// This lemma shows that a supply is passed over only if no amount of it would be enough.
part of remedies

proof fn plenty_is_no_help(demand: Demand, allowed: [Nat], at: Size, blockers: Set<Size>) {
  require has_each_shelf_once(demand.supplies)
    and at < demand.supplies.size
    and allowed.size == demand.supplies.size
  require every picks: List<Size> {
    demand.taken(picks, at) <= allowed[at].value() * demand.supplies[at].grains.value()
  }

  require every picks: List<Size> {
    if demand.has_picks(picks) {
      any from in blockers { demand.runs_short(picks, allowed, from) }
    }
  }

  claim every picks: List<Size> {
    not demand.is_met_apart_from(picks, demand.supplies[at].shelf)
  }
}
