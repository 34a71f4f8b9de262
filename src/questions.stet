// The routes that ask what a household can cook, and what it should buy. Each reads one snapshot
// of the catalog and the pantry, and lets go of the database before it works out the answer.
import error
import json { Json }
import sql
import server/db { Tx }
import server/http
import server/verbs { Verbs }
import ./access { Member }
import ./advice { Menu, ShoppingList, Suggestion }
import ./ingredients
import ./kitchen { Kitchen, Meal, People, Recipe }
import ./measures { Measures }
import ./name { Name }
import ./pantry
import ./quota
import ./recipes
import ./replacements
import ./units

pub fn add_routes(edit router: http.Router<Text>) {
  // Reading a full catalog takes more than a request's usual share.
  router.with(http.Options { cpu: 2s }, group => {
    group.read("GET /households/:household/dinners", list_dinners)
    group.read("GET /households/:household/best-purchase", suggest_purchase)
    group.write("POST /households/:household/shopping-list", make_shopping_list)
  })
}

data Facts { recipes: List<Recipe>, kitchen: Kitchen }

fn read_facts(member: Member, rows: sql.Rows<access.Recipes>) -> Facts {
  db.snapshot(tx => {
    found = recipes.load(edit tx, rows)
    var named = Set<Name>()
    for recipe in found {
      for line in recipe.ingredients { named.add(line.ingredient) }
    }

    measures = Measures(units.load(edit tx), ingredients.load(edit tx))
    kitchen =
      Kitchen(measures, replacements.load(edit tx, named.keys()), pantry.load(member, edit tx))
    Facts { recipes: found, kitchen }
  })
}

type PageSize = Int where 1 <= it <= 100
data Tonight is http.Query { eating: People }
data Paging is http.Query { after: Int? = none, limit: PageSize = 100 }

fn list_dinners(member: Member, request: http.Request, tonight: Tonight, paging: Paging) -> Menu {
  var rows = access.recipes()
  if paging.after is some(id) { rows = rows.where("id > {id}") }
  facts = read_facts(member, rows)
  request.compute(() => advice.menu(facts.kitchen, facts.recipes, tonight.eating, paging.limit))
}

fn suggest_purchase(member: Member, request: http.Request, tonight: Tonight) -> Suggestion {
  facts = read_facts(member, access.recipes())
  request.compute(() => advice.best_purchase(facts.kitchen, facts.recipes, tonight.eating))
}

data Choice { recipe_id: Int, eating: People }
type Choices = List<Choice> where 1 <= it.size <= quota.meals_on_a_list
data Chosen is Json { meals: Choices }

// It's a POST for the sake of its body, and saves nothing.
fn make_shopping_list(member: Member, request: http.Request, chosen: Chosen) -> ShoppingList {
  ids = chosen.meals.map(choice => choice.recipe_id)
  facts = read_facts(member, access.recipes().where("id = any({ids})"))
  meals = List.filled_by(ids.size, at => {
    found = facts.recipes.find_where(recipe => recipe.id == ids[at])
    position = error.check_field("meals[{at}].recipe_id", found, "isn't a published recipe")
    Meal { recipe: facts.recipes[position], eating: chosen.meals[at].eating }
  })

  request.compute(() => advice.shopping_list(facts.kitchen, meals))
}
