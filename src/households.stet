// Anyone who's signed in can start a household, and invite others to it.
import json { Json }
import sql { Row }
import server/auth
import server/db { Page, Tx }
import server/http { Created, SignedIn }
import server/owned
import server/row
import server/row_ids { Id }
import server/verbs { Verbs }
import ./access { Member, Seat }
import ./quota

pub fn add_routes(edit router: http.Router<Text>) {
  router.read("GET /households", list_households)
  router.change("POST /households", add_household)
  router.query("GET /households/:household/members", list_members)
  router.change("DELETE /households/:household/members/:account_id", remove_member)
  router.change("POST /households/:household/invitation", invite, key: :ignored)
  router.change("POST /memberships", join)
}

data Household is Json, Row { id: Text, name: Text }

fn list_households(caller: SignedIn<Text>, paging: owned.Wanted<100>) -> Page<Household> {
  db.page<Household>(access.households_of(caller), "id", paging.page())
}

type Title = Text
  where not it.is_blank() and it.char_count() <= 100, "must have 1 to 100 characters"

data NewHousehold is Json { name: Title }
data Added is Json, Row { id: Id<access.Households> }

fn add_household(caller: SignedIn<Text>, edit tx: Tx, new: NewHousehold) -> Created<Added> {
  others =
    tx.one<Int>("select count(*) from {access.households_of(caller)} where owner_id = {caller.id}")
  quota.check_room(others, quota.households_of_an_owner)

  household = access.new_household(edit tx, caller)
  Created(
    row.required(
      tx.execute_one<Added>(
        "insert into {household} (name, owner_id) values ({new.name}, {caller.id}) returning id"
      )
    )
  )
}

data MemberList is Json { items: List<Seat> }

fn list_members(member: Member, edit tx: Tx) -> MemberList {
  MemberList { items: tx.all<Seat>("select * from {access.seats(member)} order by account_id") }
}

fn remove_member(member: Member, edit tx: Tx, account_id: Int) {
  access.remove_seat(member, edit tx, account_id)
}

// A code is never stored, so a retry can't be sent the same one. It gets a new one.
fn invite(member: Member, edit tx: Tx) -> http.Response {
  code = auth.new_token()
  tx.must_change(access.invite(member, code.hash))
  http.json_with_token(201, "code", code)
}

data Invitation is Json { code: Text }

fn join(caller: SignedIn<Text>, edit tx: Tx, invitation: Invitation) -> Created<Added> {
  (id, members) = access.join(edit tx, caller, invitation.code)
  quota.check_total(members, quota.members_of_a_household)
  Created(Added { id })
}
