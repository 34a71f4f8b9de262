// These lemmas carry what's known of a demand's whole numbers over to the fractions of rules.stet.
part of demand

// Picks that meet a demand are covered by the stock, once `extra` has all that's bought.
pub proof fn met_is_covered(
  demand: Demand,
  needs: [List<List<Placed>>],
  held: [Placed],
  extra: [Placed],
  picks: [Size],
) {
  require demand.stands_for(needs) and demand.has_stock(held) and demand.has_picks(picks)
  require every at, supply in demand.supplies {
    demand.taken(picks, at)
      <= supply.stock.value() + rules.there(extra, supply.shelf, supply.grains.value())
  }

  claim rules.covers(held + extra, needs, picks)

  prove every shelf: Shelf { rules.covers_shelf(held + extra, needs, picks, shelf) } by {
    if demand.supplies.find_where(supply => supply.shelf == shelf) is some(from) {
      grains = demand.supplies[from].grains.value()
      taken_is_used(demand, needs, picks, from)
      there_adds_up(held, extra, shelf, grains)
      covered_in(held + extra, needs, picks, shelf, rules.Grains { count: grains })
    } else {
      prove every at in range_list(0, needs.size) {
        rules.used_by(rules.chosen(needs, picks, at), shelf, 1) == 0
      } by {
        picked_is_chosen(demand, needs, picks, at)
        no_supply_no_use(
          demand.supplies,
          picked(demand.needs, picks, at),
          rules.chosen(needs, picks, at),
          shelf,
        )
      }

      covered_in(held + extra, needs, picks, shelf, rules.Grains { count: 1 })
    }
  }
}

proof fn covered_in(
  held: [Placed],
  needs: [List<List<Placed>>],
  picks: [Size],
  shelf: Shelf,
  grains: rules.Grains,
) {
  require grains.count > 0
  require rules.used(needs, picks, shelf, grains.count) <= rules.there(held, shelf, grains.count)
  claim rules.covers_shelf(held, needs, picks, shelf)
}

proof fn there_adds_up(held: [Placed], extra: [Placed], shelf: Shelf, grains: Int) {
  claim rules.there(held + extra, shelf, grains)
    == rules.there(held, shelf, grains) + rules.there(extra, shelf, grains)
}

// What's on a shelf is at least any whole amount that was bought for it.
pub proof fn bought_is_there(extra: [Placed], at: Int, amount: Int, grains: Int) {
  require 0 <= at < extra.size and grains > 0 and extra[at].size.is_exactly(amount, 1)
  claim amount * grains <= rules.there(extra, extra[at].shelf, grains)

  fraction.needs_no_rounding(extra[at].size, amount * grains, grains)
  prove rules.sizes_on(extra, extra[at].shelf).has(extra[at].size)
}

proof fn picked_is_chosen(demand: Demand, needs: [List<List<Placed>>], picks: [Size], at: Int) {
  require demand.stands_for(needs)
  claim is_way_of(demand.supplies, picked(demand.needs, picks, at), rules.chosen(needs, picks, at))
}

proof fn no_supply_no_use(supplies: [Supply], way: [Draw], parts: [Placed], shelf: Shelf) {
  require is_way_of(supplies, way, parts) and every supply in supplies { supply.shelf != shelf }
  claim rules.used_by(parts, shelf, 1) == 0
}

proof fn taken_is_used(demand: Demand, needs: [List<List<Placed>>], picks: [Size], from: Int) {
  require demand.stands_for(needs) and 0 <= from < demand.supplies.size

  spec supply = demand.supplies[from]
  claim demand.taken(picks, from) == rules.used(needs, picks, supply.shelf, supply.grains.value())

  prove every at in range_list(0, needs.size) {
    taken_by(picked(demand.needs, picks, at), from)
      == rules.used_by(rules.chosen(needs, picks, at), supply.shelf, supply.grains.value())
  } by {
    picked_is_chosen(demand, needs, picks, at)
    way_is_counted(
      demand.supplies,
      picked(demand.needs, picks, at),
      rules.chosen(needs, picks, at),
      from,
    )
  }
}

proof fn way_is_counted(supplies: [Supply], way: [Draw], parts: [Placed], from: Int) {
  require is_way_of(supplies, way, parts) and has_each_shelf_once(supplies)
  require 0 <= from < supplies.size
  claim taken_by(way, from)
    == rules.used_by(parts, supplies[from].shelf, supplies[from].grains.value())

  if parts.size > 0 {
    last = parts.size - 1
    way_is_counted(supplies, way[..last], parts[..last], from)
    prove is_draw_of(supplies, way[last], parts[last])
    fraction.needs_no_rounding(
      parts[last].size,
      way[last].amount.value(),
      supplies[way[last].from].grains.value(),
    )
  }
}
