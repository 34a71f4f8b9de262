// Anyone who's signed in can start a household, and add other accounts to it.
import error
import json { Json }
import sql { Row }
import server/db { Page, Tx }
import server/http { Created, SignedIn }
import server/owned
import server/row
import server/row_ids { Id }
import server/verbs { Verbs }
import ./access { Member, Seat }
import ./quota

pub fn add_routes(edit router: http.Router<Text>) {
  router.read("GET /households", list_households)
  router.change("POST /households", add_household)
  router.query("GET /households/:household/members", list_members)
  router.change("PUT /households/:household/members/:account_id", add_member)
  router.change("DELETE /households/:household/members/:account_id", remove_member)
}

data Household is Json, Row { id: Text, name: Text }

fn list_households(caller: SignedIn<Text>, paging: owned.Wanted<100>) -> Page<Household> {
  db.page<Household>(access.households_of(caller), "id", paging.page())
}

type Title = Text
  where not it.is_blank() and it.char_count() <= 100, "must have 1 to 100 characters"

data NewHousehold is Json { name: Title }
data Added is Json, Row { id: Id<access.Households> }

fn add_household(caller: SignedIn<Text>, edit tx: Tx, new: NewHousehold) -> Created<Added> {
  // Only their own count, or others could use up their quota by adding them as a member.
  others =
    tx.one<Int>("select count(*) from {access.households_of(caller)} where owner_id = {caller.id}")
  quota.check_room(others, quota.households_of_an_owner)

  household = access.new_household(edit tx, caller)
  Created(
    row.required(
      tx.execute_one<Added>(
        "insert into {household} (name, owner_id) values ({new.name}, {caller.id}) returning id"
      )
    )
  )
}

data MemberList is Json { items: List<Seat> }

fn list_members(member: Member, edit tx: Tx) -> MemberList {
  MemberList { items: tx.all<Seat>("select * from {access.seats(member)} order by account_id") }
}

fn add_member(member: Member, edit tx: Tx, account_id: Int) {
  insert = access.add_seat(member, account_id)
  if not access.has_account(edit tx, account_id) { fail error.not_found("there's no such account") }
  others =
    tx.one<Int>("select count(*) from {access.seats(member)} where account_id <> {account_id}")
  quota.check_room(others, quota.members_of_a_household)
  tx.execute(insert)
}

fn remove_member(member: Member, edit tx: Tx, account_id: Int) {
  tx.must_change(access.remove_seat(member, account_id))
}
