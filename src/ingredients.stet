// Editors publish ingredients, each with its own conversion between weight, volume and count.
import error
import json { Json }
import sql { Row }
import server/db { Tx }
import server/http { SignedIn }
import server/verbs { Verbs }
import ./access { Editor }
import ./measures { Ingredient, Portion, Quantity }
import ./name { Name }
import ./quota
import ./units

pub fn add_routes(edit router: http.Router<Text>) {
  router.query("GET /ingredients", list_ingredients)
  router.change("PUT /ingredients/:name", put_ingredient)
}

data ConversionRow is Row { ingredient: Name, position: Int, quantity: Quantity }

pub fn load(edit tx: Tx) -> List<Ingredient> {
  rows = tx.all<ConversionRow>("select * from {access.conversions()} order by ingredient, position")
  conversions = rows.group_by(row => row.ingredient)
  tx.all<Name>("select name from {access.ingredients()} order by name").map(name => {
    Ingredient { name, conversion: (conversions.get(name) else []).map(row => row.quantity) }
  })
}

// Returns those of the named ingredients that have a conversion.
pub fn load_named(edit tx: Tx, names: [Name]) -> List<Ingredient> {
  rows = tx.all<ConversionRow>(
    "select * from {access.conversions()} where ingredient = any({names}) order by position"
  )
  rows.group_by(row => row.ingredient).map((name, own) => {
    Ingredient { name, conversion: own.map(row => row.quantity) }
  })
}

pub fn is_published(edit tx: Tx, name: Name) -> Bool {
  tx.one<Name>("select name from {access.ingredients()} where name = {name}") is not none
}

// Fails with 400 unless each portion's ingredient and unit are published. `field` says where the
// request had that portion.
pub fn check_published(edit tx: Tx, portions: [Portion], field: fn(Size) -> Text) {
  names = portions.map(portion => portion.ingredient)
  known = Set.of(tx.all<Name>("select name from {access.ingredients()} where name = any({names})"))
  if names.find_where(name => not known.has(name)) is some(at) {
    fail error.with_field(
      error.bad_request("isn't a published ingredient"),
      "{field(at)}.ingredient",
    )
  }

  _ = units.kinds_of(edit tx, portions.map(portion => portion.unit), at => "{field(at)}.unit")
}

data IngredientList is Json { items: List<Ingredient> }

fn list_ingredients(_: SignedIn<Text>, edit tx: Tx) -> IngredientList {
  IngredientList { items: load(edit tx) }
}

type Conversion = List<Quantity>
  where it.size != 1 and it.size <= 3, "must have two or three quantities, or none"

data Definition is Json { conversion: Conversion = [] }

fn put_ingredient(editor: Editor, edit tx: Tx, name: Name, new: Definition) {
  // Two quantities of one kind could contradict their units' sizes.
  kinds =
    units.kinds_of(edit tx, new.conversion.map(same => same.unit), at => "conversion[{at}].unit")
  if Set.of(kinds).size < kinds.size {
    fail error.with_field(error.bad_request("can't have two quantities of one kind"), "conversion")
  }

  ingredients = access.ingredients_for_editor(editor)
  others = tx.one<Int>("select count(*) from {ingredients} where name <> {name}")
  quota.check_room(others, quota.ingredients)
  tx.execute("insert into {ingredients} (name) values ({name}) on conflict (name) do nothing")

  conversions = access.conversions_for_editor(editor)
  tx.execute("delete from {conversions} where ingredient = {name}")
  _ = tx.insert_all(conversions, List.filled_by(new.conversion.size, position => {
    ConversionRow { ingredient: name, position, quantity: new.conversion[position] }
  }))
}
