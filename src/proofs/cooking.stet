// These lemmas carry what's taken in grains over to the rows' own units.
part of cooking

proof fn missing_is_short(
  facts: Facts,
  meals: [Meal],
  demand: Demand,
  picks: [Size],
  missing: [Nat],
) {
  require demand.stands_for(facts.needs(meals)) and demand.has_stock(facts.held())
  require demand.has_nothing_spare(picks, missing) and any amount in missing { amount.value() != 0 }
  claim not facts.can_cook(meals, picks, [])

  if facts.can_cook(meals, picks, [])
      and missing.find_where(one => one.value() != 0) is some(from) {
    covered_is_met(demand, facts.needs(meals), facts.held(), facts.placed([]), picks, from)
  }
}

proof fn counts_one_more(published: Published, supply: Supply, rows: [Held], row: Held) {
  claim supply.counted(published.place_all(rows + [row]))
    == supply.counted(published.place_all(rows)) + grains_in(published.place_held(row), supply)
}

proof fn none_is_nothing(published: Published, row: Held, zero: Ratio) {
  require zero == Ratio { top: 0, bottom: 1 } and published.place_held(row).size.bottom > 0

  spec placed = published.place_amount(row.ingredient, zero, row.unit)
  claim placed.shelf == published.place_held(row).shelf and placed.size.is_exactly(0, 1)

  scales_with_amount(published, row.ingredient, row.amount.value(), row.unit)
}

// If a row is `whole` grains, then `used` / `whole` of it is `used` grains.
proof fn share_is_exact(
  published: Published,
  row: Held,
  part: Held,
  used: Int,
  whole: Int,
  grains: Int,
) {
  require 0 <= used <= whole and whole > 0 and grains > 0
  require part.ingredient == row.ingredient and part.unit == row.unit
  require part.amount.value().equals(row.amount.value().times(Ratio { top: used, bottom: whole }))
  require published.place_held(row).size.is_exactly(whole, grains)

  spec all = published.place_held(row)
  spec share = published.place_held(part)
  claim is_part_of(part, row) and share.shelf == all.shelf and share.size.is_exactly(used, grains)
  claim share.size.rounded_down(grains) == used and all.size.rounded_down(grains) == whole

  one = published.place_amount(row.ingredient, Ratio { top: 1, bottom: 1 }, row.unit).size
  scales_with_amount(published, row.ingredient, row.amount.value(), row.unit)
  scales_with_amount(published, row.ingredient, part.amount.value(), row.unit)
  share_scales(one, row.amount.value(), part.amount.value(), used, whole, grains)
}

proof fn share_scales(one: Ratio, all: Ratio, part: Ratio, used: Int, whole: Int, grains: Int) {
  require 0 <= used <= whole and whole > 0 and grains > 0
  require all.top >= 0 and all.bottom > 0 and part.top >= 0 and part.bottom > 0
  require part.equals(all.times(Ratio { top: used, bottom: whole }))
  require one.times(all).is_exactly(whole, grains)
  claim one.times(part).is_exactly(used, grains) and part.top * all.bottom <= all.top * part.bottom

  prove one.bottom > 0
  prove one.top > 0
}
