// Editors publish units. Each is some number of its kind's base unit, for every ingredient.
import error
import json { Json }
import server/db { Tx }
import server/http { SignedIn }
import server/verbs { Verbs }
import ./access { Editor }
import ./amount { Amount }
import ./measures { Kind, Unit }
import ./name { Name }
import ./quota

pub fn add_routes(edit router: http.Router<Text>) {
  router.query("GET /units", list_units)
  router.change("PUT /units/:name", put_unit)
}

pub fn load(edit tx: Tx) -> List<Unit> {
  tx.all<Unit>("select * from {access.units()} order by name")
}

// Returns each unit's kind. It fails with 400 for one that isn't published, and `field` says where
// the request had that one.
pub fn kinds_of(edit tx: Tx, names: [Name], field: fn(Size) -> Text) -> List<Kind> {
  known = tx.all<Unit>("select * from {access.units()} where name = any({names})")
  List.filled_by(names.size, at => {
    unit = known.first_where(unit => unit.name == names[at])
    error.check_field(field(at), unit?.kind, "isn't a published unit")
  })
}

data UnitList is Json { items: List<Unit> }

fn list_units(_: SignedIn<Text>, edit tx: Tx) -> UnitList { UnitList { items: load(edit tx) } }

// `corrects` is the size that the editor believes the unit has now.
data Definition is Json { kind: Kind, size: Amount, corrects: Amount? = none }

// A size can be corrected. A kind can't, since conversions and replacements rely on it.
fn put_unit(editor: Editor, edit tx: Tx, name: Name, new: Definition) {
  if Kind.all.any(kind => kind.base_unit == name.text()) {
    fail error.conflict("a base unit can't be changed", code: "base_unit")
  }

  units = access.units_for_editor(editor)
  unit = tx.one<Unit>("select * from {units} where name = {name}") else {
    if new.corrects is not none { fail error.not_found("that isn't a published unit") }
    quota.check_room(tx.one<Int>("select count(*) from {units}"), quota.units)
    tx.insert(units, Unit { name, kind: new.kind, size: new.size })
    return
  }

  if unit.kind != new.kind {
    fail error.conflict("a unit keeps its kind", code: "other_kind")
  }

  // This comes before `corrects` is looked at, so that a correction can be repeated.
  if unit.size == new.size { return }

  if new.corrects != unit.size {
    fail error.with_sentence(
      error.conflict(code: "other_size"),
      `the unit "{name}" already has the size {size}, so to change it send that as "corrects"`,
      [("size", unit.size.text()), ("name", name.text())],
    )
  }

  tx.must_change("update {units} set size = {new.size} where name = {name}")
}
