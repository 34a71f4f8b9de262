// Editors publish replacements, such as milk and lemon juice for buttermilk.
import json { Json }
import sql { Row }
import server/db { Page, Tx }
import server/http { Created, SignedIn }
import server/owned
import server/row
import server/verbs { Verbs }
import ./access { Editor }
import ./ingredients
import ./kitchen { Replacement }
import ./measures { Portion }
import ./name { Name }
import ./quota

pub fn add_routes(edit router: http.Router<Text>) {
  router.query("GET /replacements", list_replacements)
  router.change("POST /replacements", add_replacement)
  router.change("DELETE /replacements/:id", delete_replacement)
}

data ReplacementRow is Row { id: Int, replaces: Portion }
data PartRow is Row { replacement_id: Int, position: Int, portion: Portion }

fn with_parts(edit tx: Tx, rows: [ReplacementRow]) -> List<Replacement> {
  ids = rows.map(one => one.id)
  parts = tx.all<PartRow>("""
    select * from {access.replacement_parts()} where replacement_id = any({ids})
    order by replacement_id, position
    """)
    .group_by(part => part.replacement_id)

  rows.map(one => {
    own = parts.get(one.id) else panic("a replacement is saved with its parts")
    Replacement { id: one.id, replaces: one.replaces, parts: own.map(part => part.portion) }
  })
}

// Returns the replacements for these ingredients, oldest first.
pub fn load_named(edit tx: Tx, names: [Name]) -> List<Replacement> {
  rows = tx.all<ReplacementRow>(
    "select * from {access.replacements()} where ingredient = any({names}) order by id"
  )

  // Other requests get their turns between batches.
  var replacements = List<Replacement>()
  for batch in rows.chunks(5_000) { replacements.append(with_parts(edit tx, batch)) }
  replacements
}

data Filter is http.Query { ingredient: Name? = none }

fn list_replacements(
  _: SignedIn<Text>,
  edit tx: Tx,
  filter: Filter,
  paging: owned.Wanted<100>,
) -> Page<Replacement> {
  var rows = access.replacements()
  if filter.ingredient is some(name) { rows = rows.where("ingredient = {name}") }
  page = tx.page<ReplacementRow>(rows, "id", paging.page())
  Page { items: with_parts(edit tx, page.items), next: page.next }
}

type Parts = List<Portion> where 1 <= it.size <= quota.parts_in_a_replacement

data Draft is Json { replaces: Portion, parts: Parts }
data Added is Json, Row { id: Int }

fn add_replacement(editor: Editor, edit tx: Tx, draft: Draft) -> Created<Added> {
  ingredients.check_published(edit tx, [draft.replaces], _ => "replaces")
  ingredients.check_published(edit tx, draft.parts, at => "parts[{at}]")

  Portion { ingredient, amount, unit } = draft.replaces
  replacements = access.replacements_for_editor(editor)
  others = tx.one<Int>("select count(*) from {replacements} where ingredient = {ingredient}")
  quota.check_room(others, quota.replacements_of_an_ingredient)

  added = row.required(tx.execute_one<Added>("""
    insert into {replacements} (ingredient, amount, unit) values ({ingredient}, {amount}, {unit})
    returning id
    """))

  parts = List.filled_by(draft.parts.size, position => {
    PartRow { replacement_id: added.id, position, portion: draft.parts[position] }
  })

  _ = tx.insert_all(access.replacement_parts_for_editor(editor), parts)
  Created(added)
}

fn delete_replacement(editor: Editor, edit tx: Tx, id: Int) {
  tx.must_change("delete from {access.replacements_for_editor(editor)} where id = {id}")
}
