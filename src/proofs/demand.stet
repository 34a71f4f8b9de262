// These lemmas carry what's known of a demand's whole numbers over to the fractions of rules.stet.
part of demand

// Picks that meet a demand are covered by the stock, once `extra` has all that's bought.
pub proof fn met_is_covered(
  demand: Demand,
  needs: [List<List<Placed>>],
  held: [Placed],
  extra: [Placed],
  picks: [Size],
) {
  require demand.stands_for(needs) and demand.has_stock(held) and demand.has_picks(picks)
  require every at, supply in demand.supplies {
    demand.taken(picks, at)
      <= supply.stock.value() + rules.there(extra, supply.shelf, supply.grains.value())
  }

  claim rules.covers(held + extra, needs, picks)

  prove every shelf: Shelf { rules.covers_shelf(held + extra, needs, picks, shelf) } by {
    if demand.supplies.find_where(supply => supply.shelf == shelf) is some(from) {
      grains = demand.supplies[from].grains.value()
      taken_is_used(demand, needs, picks, from)
      there_adds_up(held, extra, shelf, grains)
      covered_in(held + extra, needs, picks, shelf, rules.Grains { count: grains })
    } else {
      prove every at in range_list(0, needs.size) {
        rules.used_by(rules.chosen(needs, picks, at), shelf, 1) == 0
      } by {
        picked_is_chosen(demand, needs, picks, at)
        no_supply_no_use(
          demand.supplies,
          picked(demand.needs, picks, at),
          rules.chosen(needs, picks, at),
          shelf,
        )
      }

      covered_in(held + extra, needs, picks, shelf, rules.Grains { count: 1 })
    }
  }
}

proof fn covered_in(
  held: [Placed],
  needs: [List<List<Placed>>],
  picks: [Size],
  shelf: Shelf,
  grains: rules.Grains,
) {
  require grains.count > 0
  require rules.used(needs, picks, shelf, grains.count) <= rules.there(held, shelf, grains.count)
  claim rules.covers_shelf(held, needs, picks, shelf)
}

proof fn there_adds_up(held: [Placed], extra: [Placed], shelf: Shelf, grains: Int) {
  claim rules.there(held + extra, shelf, grains)
    == rules.there(held, shelf, grains) + rules.there(extra, shelf, grains)
}

// What's on a shelf is at least any whole amount that was bought for it.
pub proof fn bought_is_there(extra: [Placed], at: Int, amount: Int, grains: Int) {
  require 0 <= at < extra.size and grains > 0 and extra[at].size.is_exactly(amount, 1)
  claim amount * grains <= rules.there(extra, extra[at].shelf, grains)

  fraction.needs_no_rounding(extra[at].size, amount * grains, grains)
}

proof fn picked_is_chosen(demand: Demand, needs: [List<List<Placed>>], picks: [Size], at: Int) {
  require demand.stands_for(needs)
  claim is_way_of(demand.supplies, picked(demand.needs, picks, at), rules.chosen(needs, picks, at))
}

proof fn no_supply_no_use(supplies: [Supply], way: [Draw], parts: [Placed], shelf: Shelf) {
  require is_way_of(supplies, way, parts) and every supply in supplies { supply.shelf != shelf }
  claim rules.used_by(parts, shelf, 1) == 0
}

proof fn taken_is_used(demand: Demand, needs: [List<List<Placed>>], picks: [Size], from: Int) {
  require demand.stands_for(needs) and 0 <= from < demand.supplies.size

  spec supply = demand.supplies[from]
  claim demand.taken(picks, from) == rules.used(needs, picks, supply.shelf, supply.grains.value())

  prove every at in range_list(0, needs.size) {
    taken_by(picked(demand.needs, picks, at), from)
      == rules.used_by(rules.chosen(needs, picks, at), supply.shelf, supply.grains.value())
  } by {
    way_is_counted(
      demand.supplies,
      picked(demand.needs, picks, at),
      rules.chosen(needs, picks, at),
      from,
    )
  }
}

proof fn way_is_counted(supplies: [Supply], way: [Draw], parts: [Placed], from: Int) {
  require is_way_of(supplies, way, parts) and has_each_shelf_once(supplies)
  require 0 <= from < supplies.size
  claim taken_by(way, from)
    == rules.used_by(parts, supplies[from].shelf, supplies[from].grains.value())

  if parts.size > 0 {
    last = parts.size - 1
    way_is_counted(supplies, way[..last], parts[..last], from)
    fraction.needs_no_rounding(
      parts[last].size,
      way[last].amount.value(),
      supplies[way[last].from].grains.value(),
    )
  }
}

// The other way round: picks that the stock covers, in grains of any size, don't run short.
pub proof fn covered_is_met(
  demand: Demand,
  needs: [List<List<Placed>>],
  held: [Placed],
  extra: [Placed],
  picks: [Size],
  from: Int,
) {
  require demand.stands_for(needs)
    and demand.has_stock(held)
    and rules.covers(held + extra, needs, picks)
  require 0 <= from < demand.supplies.size
  require every one in extra { one.shelf != demand.supplies[from].shelf }
  claim demand.has_picks(picks) and demand.taken(picks, from) <= demand.supplies[from].stock.value()

  supply = demand.supplies[from]
  own = supply.grains.value()
  prove rules.sizes_on(held + extra, supply.shelf) == rules.sizes_on(held, supply.shelf)
  prove every grains: rules.Grains {
    if grains.count > 0
        and rules.used(needs, picks, supply.shelf, grains.count)
          <= rules.there(held, supply.shelf, grains.count) {
      demand.taken(picks, from) <= supply.stock.value()
    }
  } by {
    taken_is_at_most_used(demand, needs, picks, from, grains.count, needs.size)
    there_is_at_most_stock(rules.sizes_on(held, supply.shelf), own, grains.count)
    compare_across(
      demand.taken(picks, from),
      supply.stock.value(),
      rules.used(needs, picks, supply.shelf, grains.count),
      rules.there(held, supply.shelf, grains.count),
      own,
      grains.count,
    )
  }
}

proof fn compare_across(taken: Int, stock: Int, used: Int, there: Int, own: Int, other: Int) {
  require own > 0 and other > 0 and used <= there
  require taken * other <= used * own and there * own <= stock * other
  claim taken <= stock
}

proof fn there_is_at_most_stock(sizes: [Ratio], own: Int, other: Int) {
  require own > 0 and other > 0
  require every size in sizes { size.is_exactly(size.rounded_down(own), own) }
  claim sizes.sum(size => size.rounded_down(other)) * own
    <= sizes.sum(size => size.rounded_down(own)) * other

  if sizes.last() is some(last) {
    there_is_at_most_stock(sizes[..sizes.size - 1], own, other)
    fraction.rounding_brackets(last, last.rounded_down(own), own, other)
  }
}

proof fn taken_is_at_most_used(
  demand: Demand,
  needs: [List<List<Placed>>],
  picks: [Size],
  from: Int,
  other: Int,
  count: Int,
) {
  require demand.stands_for(needs) and 0 <= from < demand.supplies.size and other > 0 and count >= 0

  spec supply = demand.supplies[from]
  claim range_list(0, count).sum(at => taken_by(picked(demand.needs, picks, at), from)) * other
    <= range_list(0, count)
        .sum(at => rules.used_by(rules.chosen(needs, picks, at), supply.shelf, other))
      * supply.grains.value()

  if count > 0 {
    taken_is_at_most_used(demand, needs, picks, from, other, count - 1)
    way_is_at_most_used(
      demand.supplies,
      picked(demand.needs, picks, count - 1),
      rules.chosen(needs, picks, count - 1),
      from,
      other,
    )
  }
}

proof fn way_is_at_most_used(
  supplies: [Supply],
  way: [Draw],
  parts: [Placed],
  from: Int,
  other: Int,
) {
  require is_way_of(supplies, way, parts) and has_each_shelf_once(supplies)
  require 0 <= from < supplies.size and other > 0
  claim taken_by(way, from) * other
    <= rules.used_by(parts, supplies[from].shelf, other) * supplies[from].grains.value()

  if parts.size > 0 {
    last = parts.size - 1
    way_is_at_most_used(supplies, way[..last], parts[..last], from, other)
    prove is_draw_of(supplies, way[last], parts[last])
    fraction.rounding_brackets(
      parts[last].size,
      way[last].amount.value(),
      supplies[way[last].from].grains.value(),
      other,
    )
  }
}

// Taking just each supply's total takes just what the picked ways use.
pub proof fn taken_is_all_used(
  demand: Demand,
  needs: [List<List<Placed>>],
  took: [Placed],
  picks: [Size],
) {
  require demand.stands_for(needs) and every one in took { is_drawn_from(one, demand.supplies) }
  require every from, supply in demand.supplies {
    supply.counted(took) == demand.taken(picks, from)
  }

  claim every shelf: Shelf { rules.balances(took, needs, picks, shelf) } by {
    if demand.supplies.find_where(supply => supply.shelf == shelf) is some(from) {
      supply_balances(demand, needs, took, picks, from)
    } else {
      unused_shelf_balances(demand, needs, took, picks, shelf)
    }
  }
}

proof fn supply_balances(
  demand: Demand,
  needs: [List<List<Placed>>],
  took: [Placed],
  picks: [Size],
  from: Int,
) {
  require demand.stands_for(needs) and every one in took { is_drawn_from(one, demand.supplies) }
  require 0 <= from < demand.supplies.size

  spec supply = demand.supplies[from]

  require supply.counted(took) == demand.taken(picks, from)

  claim rules.balances_in(took, needs, picks, supply.shelf, rules.Grains {
    count: supply.grains.value(),
  })

  taken_is_used(demand, needs, picks, from)
  prove every at in 0..needs.size {
    rules.are_whole_in(rules.chosen(needs, picks, at), supply.shelf, supply.grains.value())
  } by {
    picked_is_chosen(demand, needs, picks, at)
  }
}

proof fn unused_shelf_balances(
  demand: Demand,
  needs: [List<List<Placed>>],
  took: [Placed],
  picks: [Size],
  shelf: Shelf,
) {
  require demand.stands_for(needs) and every one in took { is_drawn_from(one, demand.supplies) }
  require every supply in demand.supplies { supply.shelf != shelf }
  claim rules.balances_in(took, needs, picks, shelf, rules.Grains { count: 1 })

  prove every at in 0..needs.size {
    every part in rules.chosen(needs, picks, at) { part.shelf != shelf }
  }

  prove every at in range_list(0, needs.size) {
    rules.used_by(rules.chosen(needs, picks, at), shelf, 1) == 0
  }
}
