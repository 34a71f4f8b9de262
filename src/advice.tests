import random
import ./fraction { Fraction }
import ./kitchen { Replacement }
import ./list_limit
import ./measures { Held, Portion }
import ./model { Model, one_unit_less, random_model, random_people }
import ./samples { portion, portions, usual_measures, written }

fn recipe(id: Int, serves: People, lines: Str) -> Recipe {
  Recipe { id, title: "Recipe {id}", serves, ingredients: portions(lines) }
}

fn kitchen_with(stock: Str) -> Kitchen {
  replacements = [
    ("250 ml buttermilk", "235 ml milk, 15 ml lemon"),
    ("100 ml milk", "50 ml cream, 50 ml water"),
    ("1 cup flour", "100 g oats"),
    ("100 g butter", "80 g oil"),
    ("50 g butter", "45 g lard, 5 ml water"),
    ("10 g butter", "11 g margarine"),
  ].map(((replaces, parts)) => Replacement {
    id: 1,
    replaces: portion(replaces),
    parts: portions(parts),
  })

  Kitchen(usual_measures(), replacements, portions(stock).map(one => one.exact()))
}

// Returns what's used to cook a recipe for four, or none if it can't be made.
fn cook(lines: Str, stock: Str, eating: People = 4) -> Text? {
  cook_in(kitchen_with(stock), lines, eating)
}

fn cook_in(kitchen: Kitchen, lines: Str, eating: People = 4) -> Text? {
  found = menu(kitchen, [recipe(1, 4, lines)], eating, 10)
  expect found.undecided.is_empty()
  dinner = try found.dinners.first()
  written(dinner.ingredients.flat_map(line => {
    line.replaced_by
      else [Portion { ingredient: line.ingredient, amount: line.amount, unit: line.unit }]
  }))
}

test "a recipe is scaled to the number eating" {
  expect cook("200 g rice", "0.3 kg rice", eating: 6) == "300 g rice"
  expect cook("200 g rice", "0.3 kg rice", eating: 7) is none
  expect cook("200 g rice", "299.999999999999 g rice", eating: 6) is none
}

test "a third of a gram in stock is neither more nor less than that" {
  third = Held { ..portion("1 g rice").exact(), amount: Fraction.of(1, 3) }
  recipes = [recipe(1, 3, "1 g rice"), recipe(2, 3, "1.000000000001 g rice")]
  found = menu(Kitchen(usual_measures(), [], [third]), recipes, 1, 10)
  expect found.dinners.map(one => one.recipe_id) == [1]
}

test "an ingredient that's used directly and in a replacement is needed for both" {
  lines = "100 ml milk, 500 ml buttermilk"
  expect cook(lines, "570 ml milk, 30 ml lemon") == "100 ml milk, 470 ml milk, 30 ml lemon"
  expect cook(lines, "569 ml milk, 30 ml lemon") is none
}

test "a line that's in stock is replaced if another line needs that stock" {
  stock = "235 ml milk, 15 ml lemon, 50 ml cream, 50 ml water"
  expect cook("100 ml milk, 250 ml buttermilk", stock)
    == "50 ml cream, 50 ml water, 235 ml milk, 15 ml lemon"
}

test "a recipe is cooked as it's written if it can be" {
  stock = "250 ml buttermilk, 235 ml milk, 15 ml lemon"
  expect cook("250 ml buttermilk", stock) == "250 ml buttermilk"
}

test "the cook is told the oldest replacement that's in stock, in its own proportions" {
  butter = "200 g butter"
  expect cook(butter, "160 g oil, 180 g lard, 20 ml water, 220 g margarine") == "160 g oil"
  expect cook(butter, "159 g oil, 180 g lard, 20 ml water, 220 g margarine")
    == "180 g lard, 20 ml water"
  expect cook(butter, "159 g oil, 180 g lard, 19 ml water, 220 g margarine") == "220 g margarine"
  expect cook(butter, "159 g oil, 180 g lard, 19 ml water, 219 g margarine") is none
}

test "two lines of one ingredient can take different replacements" {
  expect cook("100 g butter, 200 g butter", "160 g oil, 110 g margarine")
    == "110 g margarine, 160 g oil"
}

test "a line is replaced whole, and a replacement's parts aren't replaced" {
  expect cook("250 ml buttermilk", "125 ml buttermilk, 200 ml milk, 15 ml lemon") is none
  expect cook("250 ml buttermilk", "500 ml cream, 500 ml water, 15 ml lemon") is none
}

test "weight meets volume only through the ingredient's own conversion" {
  expect cook("1 cup flour", "60 g flour, 8 tbsp flour") == "1 cup flour"
  expect cook("1 cup flour", "119 g flour") is none
  expect cook("1 cup sugar", "100 kg sugar, 100 kg flour") is none
  expect cook("60 g flour", "50 g oats") == "50 g oats"
  expect cook("250 g buttermilk", "999 ml milk, 999 ml lemon") is none
}

test "a menu stops at its limit, and says where to go on" {
  recipes = [recipe(1, 4, "1 g rice"), recipe(2, 4, "1 g tea"), recipe(3, 4, "2 g rice")]
  kitchen = kitchen_with("2 g rice")
  expect menu(kitchen, recipes, 4, 1).next == 1
  expect menu(kitchen, recipes, 4, 2) is Menu { dinners: [_, _], next: none, .. }
}

// Each line can take either milk, or cream and water. There's enough in all, but in odd amounts.
fn hard_recipe(id: Int) -> Recipe { recipe(id, 4, List.filled(40, "2 ml milk").join(", ")) }
const hard_stock: Str = "41 ml milk, 19.5 ml cream, 99 ml water"

test "a recipe that's too hard to decide is named, and doesn't hide the others" {
  found = menu(kitchen_with(hard_stock), [hard_recipe(1), recipe(2, 4, "1 ml milk")], 4, 10)
  expect found.undecided.map(one => one.recipe_id) == [1]
  expect found.dinners.map(one => one.recipe_id) == [2]
}

fn list_for(kitchen: Kitchen, meals: [Meal]) -> ShoppingList {
  list_limit.list_if_it_fits(kitchen, meals) else panic("none of these lists is too large")
}

fn to_buy(lines: [Str], stock: Str) -> Text {
  meals = lines.map(text => Meal { recipe: recipe(1, 3, text), eating: 1 })
  list = list_for(kitchen_with(stock), meals)
  expect list.is_least
  written(list.buy)
}

test "meals share the stock, and only their total is rounded up" {
  expect to_buy(["100 g rice", "100 g rice", "100 g rice"], "100 g rice") == ""
  expect to_buy(["100 g rice", "100 g rice", "100 g rice"], "40 g rice") == "60 g rice"
  expect to_buy(["1 each egg", "50 g egg"], "") == "1 each egg"
}

test "a list has one item for each kind that doesn't convert" {
  expect to_buy(["3 cup flour, 30 g sugar", "30 g flour, 30 ml sugar"], "")
    == "130 g flour, 10 g sugar, 10 ml sugar"
}

test "a replacement that's at home is used once, and the rest is bought" {
  meals: List<Str> = ["750 ml buttermilk", "750 ml buttermilk"]
  expect to_buy(meals, "300 ml milk, 99 ml lemon") == "250 ml buttermilk"
  expect to_buy(meals, "470 ml milk, 99 ml lemon") == ""
}

fn to_buy_for_repeats(times: Size, lines: Str, stock: Str) -> Text {
  meals = List.filled(times, Meal { recipe: recipe(1, 4, lines), eating: 4 })
  written(list_for(kitchen_with(stock), meals).buy)
}

test "a month of pancakes that the pantry covers needs nothing bought" {
  // Cream frees the milk that stands in for half of the buttermilk.
  stock = "3500 ml buttermilk, 3500 ml milk, 500 ml lemon, 1500 ml cream, 9000 ml water"
  expect to_buy_for_repeats(28, "100 ml milk, 250 ml buttermilk", stock) == ""
}

test "a month of toast needs only the butter that nothing at home replaces" {
  // Of the 28 meals, the oil covers four, the lard three and the margarine three.
  stock = "140 g butter, 140 g oil, 140 g lard, 999 ml water, 140 g margarine"
  expect to_buy_for_repeats(28, "40 g butter", stock) == "580 g butter"
}

fn staples(grams: Int) -> Text {
  ["water", "oil", "salt", "sugar"].map(name => "{grams} g {name}").join(", ")
}

test "thirty meals that lack only saffron need only saffron" {
  (lines, first_lines, grams) = each((20, 20, 60_000), (40, 39, 120_000))
  replacements = List.filled_by(30 * lines * 5, k => Replacement {
    id: k + 1,
    replaces: portion("100 g f{k / 5}"),
    parts: portions(staples(25 + k % 5)),
  })

  meals = List.filled_by(30, at => {
    var own = List.filled_by(lines, k => "100 g f{at * lines + k}")
    if at == 0 { own = own[..first_lines] + ["1 g saffron"] }
    Meal { recipe: recipe(at + 1, 4, own.join(", ")), eating: 4 }
  })

  for (bought, lacking) in [("", "1 g saffron"), ("1 g saffron", "")] {
    stock = portions("{staples(grams)}, {bought}").map(one => one.exact())
    list = list_for(Kitchen(usual_measures(), replacements, stock), meals)
    expect list.buy.size <= 1 and written(list.buy) == lacking
  }
}

type Food = milk | buttermilk | lemon | cream | water | flour | oats | egg
type Spoon = g | ml | tbsp | cup | each_one
type Few = Int where 1 <= it <= 7
data Sample { food: Food, spoon: Spoon, tenths: u8 }

fn described(samples: [Sample]) -> Text {
  samples
    .map(sample => {
      "{sample.tenths / 10}.{sample.tenths % 10}1 {sample.spoon.name.cut('_').0} {sample.food.name}"
    })
    .join(", ")
}

test "once a list is bought, its meals need nothing more" (
  stock: [Sample; 12],
  chosen: [([Sample; 3], Few, Few); 3],
) {
  meals = chosen.map(((lines, serves, eating)) => {
    Meal { recipe: recipe(1, serves, described(lines)), eating }
  })

  list = list_for(kitchen_with(described(stock)), meals)
  after = kitchen_with("{described(stock)}, {written(list.buy)}")
  expect list_for(after, meals).buy.is_empty()
  for meal in meals {
    expect menu(after, [meal.recipe], meal.eating, 1).dinners.size == 1
  }
}

test "the best purchase may be a replacement's part, and is enough for each dinner" {
  recipes = [
    recipe(1, 4, "500 ml buttermilk"),
    recipe(2, 4, "10 ml lemon"),
    recipe(3, 4, "100 ml milk"),               // It's possible already.
    recipe(4, 4, "10 ml lemon, 1 g saffron"),  // It takes two purchases.
  ]

  found = best_purchase(kitchen_with("999 ml milk, 4.5 ml lemon"), recipes, 4)
  expect found.buy == portion("26 ml lemon")
  expect found.new_dinners.map(one => one.recipe_id) == [1, 2]
  expect best_purchase(kitchen_with("999 ml milk"), recipes[2..], 4).buy is none
}

test "a tie goes to the first name, and then to weight, volume and count in that order" {
  for (first, second) in [
    ("1 each rice", "1 g sugar"),
    ("9 g sugar", "1 ml sugar"),
    ("9 ml sugar", "1 each sugar"),
  ] {
    recipes = [recipe(1, 4, first), recipe(2, 4, second)]
    expect best_purchase(kitchen_with(""), recipes, 4).buy == portion(first)
    expect best_purchase(kitchen_with(""), recipes.reversed(), 4).buy == portion(first)
  }
}

test "a search that's cut short is reported by the list and by the suggestion" {
  kitchen = kitchen_with(hard_stock)
  expect best_purchase(kitchen, [hard_recipe(1)], 4).undecided.size == 1
  list = list_for(kitchen, [Meal { recipe: hard_recipe(1), eating: 4 }])

  // The cream covers 19 lines, and the other 21 take 42 ml.
  expect not list.is_least and written(list.buy) == "1 ml milk"
}

// ## Whole ingredients

fn with_whole_eggs(stock: Str) -> Kitchen {
  replacements = [
    Replacement { id: 1, replaces: portion("0.5 each egg"), parts: portions("3.5 g flax") },
    Replacement {
      id: 2,
      replaces: portion("200 g aioli"),
      parts: portions("1 each egg, 160 ml oil"),
    },
  ]

  Kitchen(
    usual_measures(has_whole_eggs: true),
    replacements,
    portions(stock).map(one => one.exact()),
  )
}

test "a count of a whole ingredient is rounded up from its exact amount, and nothing else is" {
  kitchen = with_whole_eggs("12 each egg, 1 each onion")
  expect cook_in(kitchen, "6 each egg", eating: 3) == "5 each egg"
  expect cook_in(kitchen, "4 each egg", eating: 3) == "3 each egg"
  expect cook_in(kitchen, "0.5 dozen egg") == "6 each egg"
  expect cook_in(kitchen, "2.000000000001 each egg") == "3 each egg"
  expect cook_in(kitchen, "0.000000000001 dozen egg", eating: 1) == "1 each egg"
  expect cook_in(kitchen, "30 g egg, 0.5 each onion") == "30 g egg, 0.5 each onion"
}

test "the rounded count has to be in stock, for each line by itself" {
  expect cook_in(with_whole_eggs("4.999 each egg"), "6 each egg", eating: 3) is none
  expect cook_in(with_whole_eggs("4.5 each egg, 25 g egg"), "6 each egg", eating: 3) == "5 each egg"

  halves = "0.5 each egg, 0.5 each egg"
  expect cook_in(with_whole_eggs("1 each egg"), halves) is none
  expect cook_in(with_whole_eggs("2 each egg"), halves) == "1 each egg, 1 each egg"
}

test "a replacement covers the rounded count, in the proportions that it was written with" {
  expect cook_in(with_whole_eggs("35 g flax"), "6 each egg", eating: 3) == "35 g flax"
  expect cook_in(with_whole_eggs("34.999 g flax"), "6 each egg", eating: 3) is none
}

test "a part is rounded apart from the line that shares its stock, and other parts don't grow" {
  lines = "0.5 each egg, 50 g aioli"
  expect cook_in(with_whole_eggs("2 each egg, 40 ml oil"), lines)
    == "1 each egg, 1 each egg, 40 ml oil"
  expect cook_in(with_whole_eggs("1.999 each egg, 40 ml oil"), lines) is none
}

test "a list and the best purchase buy enough for the rounded counts" {
  (kitchen, omelette) = (with_whole_eggs("4.5 each egg"), recipe(1, 4, "6 each egg"))
  meals = List.filled(2, Meal { recipe: omelette, eating: 3 })
  expect written(list_for(kitchen, meals).buy) == "6 each egg"
  expect best_purchase(kitchen, [omelette], 3).buy == portion("1 each egg")
}

// ## Against a model of the whole kitchen
// Few of these catalogs need a second replacement or have a tie, so each seed makes several.
const catalogs_for_a_seed = 10

fn possible(model: Model, eating: People) -> List<Recipe> {
  model.recipes.filter(recipe => model.can_cook([Meal { recipe, eating }]))
}

test "a menu has just the dinners that the model can cook, and says how" (seed: u64) {
  var rng = random.new(seed)
  for _ in 0..catalogs_for_a_seed {
    (model, eating) = (random_model(edit rng), random_people(edit rng))
    found = menu(model.kitchen(), model.recipes, eating, 10)
    expected = possible(model, eating)
    expect found.undecided.is_empty() and found.dinners.size == expected.size
    for at, recipe in expected {
      expect model.agrees_with([found.dinners[at]], [Meal { recipe, eating }])
    }
  }
}

test "the model can cook a list's meals once it's bought, and not with a unit less" (seed: u64) {
  var rng = random.new(seed)
  for _ in 0..catalogs_for_a_seed {
    model = random_model(edit rng)
    meals = model.random_meals(edit rng)
    list = list_for(model.kitchen(), meals)
    expect list.is_least and model.after_buying(list.buy).agrees_with(list.meals, meals)
    expect Set.of(list.buy.map(item => (item.ingredient, item.unit))).size == list.buy.size

    named = Set.of(meals.flat_map(meal => meal.recipe.ingredients.map(line => line.ingredient)))
    for at, item in list.buy {
      expect named.has(item.ingredient)
      expect model.plenty_of_each().any(sold => Portion { ..sold, amount: item.amount } == item)
      less = list.buy[..at] + one_unit_less(item) + list.buy[at + 1..]
      expect not model.after_buying(less).can_cook(meals)
    }
  }
}

fn new_dinners(model: Model, eating: People, bought: [Portion]) -> List<Listed> {
  before = possible(model, eating)
  possible(model.after_buying(bought), eating).filter(one => not before.has(one)).map(listed)
}

test "the best purchase is the model's, in the least amount that keeps its promise" (seed: u64) {
  var rng = random.new(seed)
  for _ in 0..catalogs_for_a_seed {
    (model, eating) = (random_model(edit rng), random_people(edit rng))
    found = best_purchase(model.kitchen(), model.recipes, eating)
    rivals = model.plenty_of_each()
    best =
      rivals.min_by(rival => -new_dinners(model, eating, [rival]).size) else panic("some are sold")
    expect found.undecided.is_empty() and found.new_dinners == new_dinners(model, eating, [best])
    expect (found.buy is none) == found.new_dinners.is_empty()
    if found.buy is some(buy) {
      expect buy == Portion { ..best, amount: buy.amount }
      expect new_dinners(model, eating, [buy]) == found.new_dinners
      expect new_dinners(model, eating, one_unit_less(buy)).size < found.new_dinners.size
    }
  }
}
