// Editors publish recipes.
import error
import json { Json }
import sql { Row }
import server/db { Page, Tx }
import server/http { Created, SignedIn }
import server/owned
import server/row
import server/verbs { Verbs }
import ./access { Editor }
import ./ingredients
import ./kitchen { People, Recipe }
import ./measures { Portion }
import ./quota

pub fn add_routes(edit router: http.Router<Text>) {
  router.read("GET /recipes", list_recipes)
  router.query("GET /recipes/:id", show_recipe)
  router.change("POST /recipes", add_recipe)
  router.change("PUT /recipes/:id", replace_recipe)
  router.change("DELETE /recipes/:id", delete_recipe)
}

data Heading is Json, Row { id: Int, title: Text, serves: People }
data LineRow is Row { recipe_id: Int, position: Int, portion: Portion }

// Returns these recipes with their lines, in order of id.
pub fn load(edit tx: Tx, rows: sql.Rows<access.Recipes>) -> List<Recipe> {
  headings = tx.all<Heading>("select id, title, serves from {rows} order by id")

  // Other requests get their turns between batches.
  var recipes = List<Recipe>()
  for batch in headings.chunks(500) { recipes.append(with_lines(edit tx, batch)) }
  recipes
}

fn with_lines(edit tx: Tx, headings: [Heading]) -> List<Recipe> {
  ids = headings.map(heading => heading.id)
  lines = tx.all<LineRow>("""
    select * from {access.recipe_lines()} where recipe_id = any({ids}) order by recipe_id, position
    """)
    .group_by(line => line.recipe_id)

  headings.map(heading => {
    Heading { id, title, serves } = heading
    own = lines.get(id) else panic("a recipe is saved with its lines")
    Recipe { id, title, serves, ingredients: own.map(line => line.portion) }
  })
}

fn list_recipes(_: SignedIn<Text>, paging: owned.Wanted<100>) -> Page<Heading> {
  db.page<Heading>(access.recipes(), "id", paging.page())
}

data RecipeRow is Row { id: Int, title: Text, serves: People, method: Text }

data RecipeWithMethod is Json {
  id: Int,
  title: Text,
  serves: People,
  ingredients: List<Portion>,
  method: Text,
}

fn show_recipe(_: SignedIn<Text>, edit tx: Tx, id: Int) -> RecipeWithMethod {
  RecipeRow { title, serves, method, .. } = error.found(tx.find<RecipeRow>(access.recipes(), id))
  lines = tx.all<Portion>(
    "select * from {access.recipe_lines()} where recipe_id = {id} order by position"
  )
  RecipeWithMethod { id, title, serves, ingredients: lines, method }
}

type Title = Text
  where not it.is_blank() and it.char_count() <= 200, "must have 1 to 200 characters"

type Method = Text where it.char_count() <= 20_000
type Lines = List<Portion> where 1 <= it.size <= quota.lines_in_a_recipe

data Draft is Json { title: Title, serves: People, ingredients: Lines, method: Method = "" }
data Added is Json, Row { id: Int }

fn add_recipe(editor: Editor, edit tx: Tx, draft: Draft) -> Created<Added> {
  recipes = access.recipes_for_editor(editor)
  quota.check_room(tx.one<Int>("select count(*) from {recipes}"), quota.recipes)
  added = row.required(tx.execute_one<Added>("""
    insert into {recipes} (title, serves, method)
    values ({draft.title}, {draft.serves}, {draft.method}) returning id
    """))

  add_lines(editor, edit tx, added.id, draft.ingredients)
  Created(added)
}

fn replace_recipe(editor: Editor, edit tx: Tx, id: Int, draft: Draft) {
  tx.must_change("""
    update {access.recipes_for_editor(editor)}
    set title = {draft.title}, serves = {draft.serves}, method = {draft.method} where id = {id}
    """)

  tx.execute("delete from {access.recipe_lines_for_editor(editor)} where recipe_id = {id}")
  add_lines(editor, edit tx, id, draft.ingredients)
}

fn add_lines(editor: Editor, edit tx: Tx, recipe_id: Int, lines: [Portion]) {
  ingredients.check_published(edit tx, lines, at => "ingredients[{at}]")
  rows = List.filled_by(lines.size, position => LineRow {
    recipe_id,
    position,
    portion: lines[position],
  })

  _ = tx.insert_all(access.recipe_lines_for_editor(editor), rows)
}

fn delete_recipe(editor: Editor, edit tx: Tx, id: Int) {
  tx.must_change("delete from {access.recipes_for_editor(editor)} where id = {id}")
}
