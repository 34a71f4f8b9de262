// Who is calling, and which rows they may reach. A statement takes each table from one of these
// functions, and the library adds the owner's condition, so a handler can't forget it.

import error
import json { Json }
import keys
import sha256
import sql { Row }
import server/auth
import server/db { Tx }
import server/http { SignedIn, Staff }
import server/owned
import server/row_ids { Id }
import server/tables { Admits, OfTenant }
import server/verbs

// ## Callers
// In order of rank, since the library knows a role by its number.
pub type Role = member | editor | admin
pub Role is Json
pub Role is Row

pub type Admin = Staff<Text>
pub type Editor = verbs.HasRole<Text, 1>  // An admin is an editor too.
expect Int(Role.editor) == 1

// The first migration adds this account, and a constraint keeps it from having a stored token.
pub const first_admin_id = 1

data TokenOwner is Row { id: Int, role: Role }

// The first admin's token is a setting. Every other is stored, as its hash.
pub fn sign_in(request: http.SignInRequest, admin_token: keys.Key) -> auth.SignIn<Text> {
  proof = auth.verify_key("ADMIN_TOKEN", request.bearer(), admin_token) catch e {
    return auth.key_unavailable(e)
  }

  if proof is not none {
    return auth.by_proof_lookup(proof, _ => :found("{first_admin_id}", Int(Role.admin)))
  }

  auth.by_hash(request.bearer(), hash => {
    owner = Accounts.whole().find_by_token<TokenOwner>("token_hash", hash) else return :unknown
    :found("{owner.id}", Int(owner.role))
  })
}

// ## Tables

pub type Accounts {}

Accounts is tables.OfMember {
  name = "account"
  member_column = "id"
}

pub fn accounts_for_admin(admin: Admin) -> sql.Writable<Accounts, sql.Everyone> {
  Accounts.whole().for_staff(admin)
}

// ### Households

// Whoever starts a household is its owner, and decides who else is in it.
pub type Standing = owner | member
pub Standing is Json
pub Standing is Row

data Membership is Row { role: Standing }
type Seats = tables.Seats<Membership>

// A caller who belongs to the household in the path. Anyone else gets 404, even an admin.
pub check Member { household: owned.Tenant, pub readonly account_id: Text, standing: Standing }

data InHousehold { household: Text }

pub Member is verbs.Caller<Text> {
  checks = ["member"]

  fn admit(take by: SignedIn<Text>, given: InHousehold, edit tx: Tx) -> Member {
    (household, found) = Seats.admit_in(edit tx, by.owner(), given.household)
    Member { household, account_id: by.id, standing: found.role }
  }
}

pub type Households {}

Households is tables.OfTenant {
  name = "household"
  tenant_column = "id"
}

pub Households is row_ids.Table {
  Key = Text
  fn column() -> row_ids.Column { Households.whole().ids_in("id") }
}

pub fn households_of(caller: SignedIn<Text>) -> sql.Rows<Households> {
  Households.readable_in(Seats.tenants_of(caller.owner()))
}

// Returns where to put the row of a new household, which the caller owns.
pub fn new_household(edit tx: Tx, caller: SignedIn<Text>) -> sql.Writable<Households> {
  Households.writable(owned.create_tenant(edit tx, caller.owner(), Standing.owner.name))
}

pub data Seat is Json, Row { account_id: Int, role: Standing }

pub fn seats(member: Member) -> sql.Rows<Seat> {
  "select who::bigint as account_id, role from {Seats.readable(member.household)}"
}

// A household has at most one invitation, so a new one ends the last.
pub fn invite(member: Member, hash: [u8]) -> sql.Statement {
  if member.standing is not :owner { fail error.forbidden() }
  "update {Households.writable(member.household)} set invitation_hash = {hash}"
}

// Uses up the invitation that has this code, and makes the caller a member. Returns the household's
// id, and how many members it now has.
pub fn join(edit tx: Tx, caller: SignedIn<Text>, code: Str) -> (Id<Households>, Int?) {
  hash = sha256.sha256(code)
  household =
    error.found(owned.owner_by_row_in(edit tx, Households.whole(), "invitation_hash", hash))
  id = error.found(tx.execute_one<Id<Households>>("""
    update {Households.writable(household)} set invitation_hash = null
    where invitation_hash = {hash} returning id
    """))

  tx.execute("""
    insert into {Seats.writable(household)} (who, role) values ({caller.id}, 'member')
    on conflict (tenant, who) do nothing
    """)

  (id, tx.one<Int>("select count(*) from {Seats.readable(household)}"))
}

// An owner removes others, and others remove only themselves. So a household keeps its owner.
pub fn remove_seat(member: Member, edit tx: Tx, account_id: Int) {
  who = "{account_id}"
  if (who == member.account_id) == (member.standing is :owner) { fail error.forbidden() }

  // They may have seen an invitation that's still open, and could come back with it.
  tx.execute("update {Households.writable(member.household)} set invitation_hash = null")
  tx.must_change("delete from {Seats.writable(member.household)} where who = {who}")
}

pub type Stock {}

Stock is tables.OfTenant {
  name = "stock"
  tenant_column = "household"
}

pub fn stock(member: Member) -> sql.Writable<Stock> { Stock.writable(member.household) }

pub type Meals {}

Meals is tables.OfTenant {
  name = "meal"
  tenant_column = "household"
}

pub fn meals(member: Member) -> sql.Writable<Meals> { Meals.writable(member.household) }

// What undoing each meal would put back: exactly what it took, apart from what's been measured
// since.
pub type PutBacks {}

PutBacks is tables.OfTenant {
  name = "put_back"
  tenant_column = "household"
}

pub fn put_backs(member: Member) -> sql.Writable<PutBacks> { PutBacks.writable(member.household) }

// ### What's published
// Anyone who's signed in may read these, and only an editor may change them.

pub type Units {}

Units is tables.Shared {
  name = "unit"
  fixed = ["name", "kind"]
}

pub fn units() -> sql.Rows<Units> { Units.rows().read_only() }
pub fn units_for_editor(_: Editor) -> sql.Writable<Units, sql.Everyone> { Units.rows() }

pub type Ingredients {}
Ingredients is tables.Shared { name = "ingredient" }

pub fn ingredients() -> sql.Rows<Ingredients> { Ingredients.rows().read_only() }

pub fn ingredients_for_editor(_: Editor) -> sql.Writable<Ingredients, sql.Everyone> {
  Ingredients.rows()
}

pub type Conversions {}
Conversions is tables.Shared { name = "conversion" }

pub fn conversions() -> sql.Rows<Conversions> { Conversions.rows().read_only() }

pub fn conversions_for_editor(_: Editor) -> sql.Writable<Conversions, sql.Everyone> {
  Conversions.rows()
}

pub type Recipes {}
Recipes is tables.Shared { name = "recipe" }

pub fn recipes() -> sql.Rows<Recipes> { Recipes.rows().read_only() }
pub fn recipes_for_editor(_: Editor) -> sql.Writable<Recipes, sql.Everyone> { Recipes.rows() }

pub type RecipeLines {}
RecipeLines is tables.Shared { name = "recipe_line" }

pub fn recipe_lines() -> sql.Rows<RecipeLines> { RecipeLines.rows().read_only() }

pub fn recipe_lines_for_editor(_: Editor) -> sql.Writable<RecipeLines, sql.Everyone> {
  RecipeLines.rows()
}

pub type Replacements {}
Replacements is tables.Shared { name = "replacement" }

pub fn replacements() -> sql.Rows<Replacements> { Replacements.rows().read_only() }

pub fn replacements_for_editor(_: Editor) -> sql.Writable<Replacements, sql.Everyone> {
  Replacements.rows()
}

pub type ReplacementParts {}
ReplacementParts is tables.Shared { name = "replacement_part" }

pub fn replacement_parts() -> sql.Rows<ReplacementParts> { ReplacementParts.rows().read_only() }

pub fn replacement_parts_for_editor(_: Editor) -> sql.Writable<ReplacementParts, sql.Everyone> {
  ReplacementParts.rows()
}
