// The limit on a shopping list's size, and what happens to a list that's over it.
import error
import ./advice { ShoppingList }
import ./demand { Demand }
import ./kitchen { Kitchen, Meal }
import ./snapshot { Snapshot, named_in }

// The most that a list's exact amounts may take. An everyday list's take under 1 MiB. An amount
// times its unit's size has at most 160 bits, so a replacement adds at most that to its shelf's
// grains, and a line about twice that. Seven meals then have 5,880 draws of under 40 KB, which
// leaves 50 KB a draw for the pantry's own fractions.
pub const most_bytes = 512 << 20

// Buying a list changes neither its size nor which replacements are usable, so asking again isn't
// refused.
pub fn list_or_refuse(seen: Snapshot, meals: [Meal]) -> ShoppingList {
  if list_if_it_fits(seen.kitchen(), meals) is some(list) { return list }

  // A list that fits keeps these, since they have a say in which of several least lists is found.
  trimmed = without_unusable_replacements(seen)
  if list_if_it_fits(trimmed.kitchen(), meals) is some(list) { return list }

  fail error.conflict(
    "that list is too large to work out, so ask for fewer meals",
    code: "too_large",
  )
}

pub fn list_if_it_fits(kitchen: Kitchen, meals: [Meal]) -> ShoppingList? {
  claim if result is some(list) { kitchen.facts.allows(list.meals, meals, list.buy) }

  outline = kitchen.outline(meals)
  if outline.bytes_in_draws() > most_bytes { return none }
  advice.shopping_list(kitchen, meals, Demand(outline))
}

// A list buys only what its recipes name, so it has no use for a part that's neither named nor in
// stock.
fn without_unusable_replacements(seen: Snapshot) -> Snapshot {
  var at_hand = named_in(seen.recipes)
  for row in seen.stock { at_hand.add(row.ingredient) }
  usable = seen.replacements.filter(one => one.parts.all(part => at_hand.has(part.ingredient)))
  Snapshot { ..seen, replacements: usable }
}
