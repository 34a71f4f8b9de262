// How much may be stored. These keep a question about the whole catalog within its time limit.
import error
import server/row

pub const units = 500
pub const ingredients = 5_000
pub const recipes = 5_000
pub const lines_in_a_recipe = 40
pub const replacements_of_an_ingredient = 5
pub const parts_in_a_replacement = 4
pub const households_of_an_owner = 20
pub const members_of_a_household = 50
pub const items_in_a_pantry = 20_000
pub const meals_on_a_list = 30
pub const meals_in_a_history = 1_000

// The longest shopping list can be recorded as one purchase.
pub const items_in_a_purchase = meals_on_a_list * lines_in_a_recipe

// Fails unless one more fits beside the `others`.
pub fn check_room(others: Int?, most: Int) { check_total(row.required(others) + 1, most) }

pub fn check_total(total: Int?, most: Int) {
  if row.required(total) > most {
    fail error.conflict("there's no room for more", code: "full")
  }
}
