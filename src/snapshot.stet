// What one transaction read of the catalog and a household's pantry.
import sql
import server/db { Tx }
import ./access { Member }
import ./ingredients
import ./kitchen { Kitchen, Recipe, Replacement }
import ./measures { Held, Ingredient, Measures, Unit }
import ./name { Name }
import ./pantry
import ./recipes
import ./replacements
import ./units

pub data Snapshot {
  recipes: List<Recipe>,
  units: List<Unit>,
  ingredients: List<Ingredient>,
  replacements: List<Replacement>,
  stock: List<Held>,
}

pub fn Snapshot.kitchen(self) -> Kitchen {
  claim result.facts.stock == @stock

  Kitchen(Measures(@units, @ingredients), @replacements, @stock)
}

// The ingredients that these recipes' lines name.
pub fn named_in(all: [Recipe]) -> Set<Name> {
  var named = Set<Name>()
  for recipe in all {
    for line in recipe.ingredients { named.add(line.ingredient) }
  }

  named
}

// It has these recipes and their replacements, with every ingredient and the whole pantry.
pub fn Snapshot.for_question(
  member: Member,
  edit tx: Tx,
  rows: sql.Rows<access.Recipes>,
) -> Snapshot {
  found = recipes.load(edit tx, rows)
  named = named_in(found)
  Snapshot {
    recipes: found,
    units: units.load(edit tx),
    ingredients: ingredients.load(edit tx),
    replacements: replacements.load_named(edit tx, named.keys()),
    stock: pantry.load(member, edit tx),
  }
}

// It has only the ingredients that the meal uses, so other changes seldom make recording that meal
// run again.
pub fn Snapshot.for_meal(
  member: Member,
  edit tx: Tx,
  recipe: Recipe,
  replacement_ids: Set<Int>,
) -> Snapshot {
  written = named_in([recipe]).keys()
  chosen = replacements.load_named(edit tx, written).filter(one => replacement_ids.has(one.id))
  names = written + chosen.flat_map(one => one.parts.map(part => part.ingredient))
  Snapshot {
    recipes: [recipe],
    units: units.load(edit tx),
    ingredients: ingredients.load_named(edit tx, names),
    replacements: chosen,
    stock: pantry.load_named(member, edit tx, names),
  }
}
