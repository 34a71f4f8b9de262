// Editors publish ingredients, each with its own conversion between weight, volume and count.
import error
import json { Json }
import sql { Row }
import server/db { Tx }
import server/http { SignedIn }
import server/verbs { Verbs }
import ./access { Editor }
import ./measures { Ingredient, Portion, Quantity }
import ./name { Name }
import ./quota
import ./units

pub fn add_routes(edit router: http.Router<Text>) {
  router.query("GET /ingredients", list_ingredients)
  router.change("PUT /ingredients/:name", put_ingredient)
}

data IngredientRow is Row { name: Name, whole: Bool }
data ConversionRow is Row { ingredient: Name, position: Int, quantity: Quantity }

pub fn load(edit tx: Tx) -> List<Ingredient> {
  load_rows(edit tx, access.ingredients(), access.conversions())
}

pub fn load_named(edit tx: Tx, names: [Name]) -> List<Ingredient> {
  rows = access.ingredients().where("name = any({names})")
  load_rows(edit tx, rows, access.conversions().where("ingredient = any({names})"))
}

fn load_rows(
  edit tx: Tx,
  rows: sql.Rows<access.Ingredients>,
  quantities: sql.Rows<access.Conversions>,
) -> List<Ingredient> {
  conversions = tx.all<ConversionRow>("select * from {quantities} order by ingredient, position")
    .group_by(one => one.ingredient)
  tx.all<IngredientRow>("select * from {rows} order by name").map(row => {
    conversion = (conversions.get(row.name) else []).map(one => one.quantity)
    Ingredient { name: row.name, conversion, whole: row.whole }
  })
}

pub fn is_published(edit tx: Tx, name: Name) -> Bool {
  tx.one<Name>("select name from {access.ingredients()} where name = {name}") is not none
}

// Fails with 400 unless each portion's ingredient and unit are published. `field` says where the
// request had that portion.
pub fn check_published(edit tx: Tx, portions: [Portion], field: fn(Size) -> Text) {
  names = portions.map(portion => portion.ingredient)
  known = Set.of(tx.all<Name>("select name from {access.ingredients()} where name = any({names})"))
  if names.find_where(name => not known.has(name)) is some(at) {
    fail error.with_field(
      error.bad_request("isn't a published ingredient"),
      "{field(at)}.ingredient",
    )
  }

  _ = units.kinds_of(edit tx, portions.map(portion => portion.unit), at => "{field(at)}.unit")
}

data IngredientList is Json { items: List<Ingredient> }

fn list_ingredients(_: SignedIn<Text>, edit tx: Tx) -> IngredientList {
  IngredientList { items: load(edit tx) }
}

type Conversion = List<Quantity>
  where it.size != 1 and it.size <= 3, "must have two or three quantities, or none"

// A field that's left out stays as it was.
data Definition { conversion: Conversion? = none, whole: Bool? = none }
Definition is Json { null_is_none = false }

fn put_ingredient(editor: Editor, edit tx: Tx, name: Name, new: Definition) {
  if new.conversion is some(conversion) { check_conversion(edit tx, conversion) }

  ingredients = access.ingredients_for_editor(editor)
  others = tx.one<Int>("select count(*) from {ingredients} where name <> {name}")
  quota.check_room(others, quota.ingredients)
  tx.execute("insert into {ingredients} (name) values ({name}) on conflict (name) do nothing")
  if new.whole is some(whole) {
    tx.must_change("update {ingredients} set whole = {whole} where name = {name}")
  }

  if new.conversion is some(conversion) {
    conversions = access.conversions_for_editor(editor)
    tx.execute("delete from {conversions} where ingredient = {name}")
    _ = tx.insert_all(conversions, List.filled_by(conversion.size, position => {
      ConversionRow { ingredient: name, position, quantity: conversion[position] }
    }))
  }
}

// Two quantities of one kind could contradict their units' sizes.
fn check_conversion(edit tx: Tx, conversion: [Quantity]) {
  kinds = units.kinds_of(edit tx, conversion.map(same => same.unit), at => "conversion[{at}].unit")
  if Set.of(kinds).size < kinds.size {
    fail error.with_field(error.bad_request("can't have two quantities of one kind"), "conversion")
  }
}
