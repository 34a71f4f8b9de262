import random
import ./kitchen { People, Recipe }
import ./model { Larder, random_model, random_people, shown_rows }
import ./samples { portions, usual_measures, written }

fn drawn_on(took: [Held]) -> List<Portion> {
  took.filter(row => not row.amount.is_zero()).map(row => row.shown())
}

fn cook_for_one(serves: People, lines: Str, stock: Str) -> Text {
  rows = portions(stock).map(one => one.exact())
  recipe = Recipe { id: 1, title: "Dinner", serves, ingredients: portions(lines) }
  picks = List<Size>.filled(recipe.ingredients.size, 0)
  match cook(Kitchen(usual_measures(), [], rows), rows, Meal { recipe, eating: 1 }, picks) {
    :cooked(took) => "took {written(drawn_on(took))}"
    :short(lacks) => "lacks {written(lacks)}"
  }
}

test "rows are used up in order, each in its own unit" {
  expect cook_for_one(1, "100 g flour, 60 g flour", "1 cup flour, 1 kg flour, 2 tbsp flour")
    == "took 1 cup flour, 0.04 kg flour"
}

test "a row that can't be converted is passed over" {
  expect cook_for_one(3, "100 g rice", "1 cup rice, 40 g rice") == "took 33.333333333333 g rice"
  expect cook_for_one(3, "100 g rice", "1 cup rice, 10 g rice") == "lacks 24 g rice"
}

test "a shortage that's too small to show is still a shortage" {
  expect cook_for_one(3, "100 g rice", "33.333333333333 g rice") == "lacks 1 g rice"
}

test "a meal takes or lacks just what the model's does" (seed: u64) {
  var rng = random.new(seed)
  for _ in 0..10 {
    var model = random_model(edit rng), larder = Larder {}
    for _ in 0..3 { larder.buy(model.random_stock(edit rng)) }
    model.stock = shown_rows(larder.rows)
    (kitchen, stock) = (model.kitchen(), model.stock.map(one => one.exact()))
    for recipe in model.recipes {
      meal = Meal { recipe, eating: random_people(edit rng) }
      ids = model.random_replacements(edit rng, meal)
      picks = List<Size>.filled_by(ids.size, at => {
        id = ids[at] else return 0
        kitchen.pick_for(recipe.ingredients[at], id) else panic("the model allows it")
      })

      match (cook(kitchen, stock, meal, picks), model.cook(larder, meal, ids)) {
        (:cooked(took), :took(rows)) => expect drawn_on(took) == shown_rows(rows)
        (:short(lacks), :lacks(expected)) => expect lacks == expected
        else => panic("only one of them could cook it")
      }
    }
  }
}
