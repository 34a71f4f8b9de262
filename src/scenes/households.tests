// Starting, joining and leaving a household.
import tasks
import ../main { with_server }
import ./requests { add_account, add_household, admin, invitation, let_in }

with main

test "only the owner's latest invitation lets someone in, and only once" {
  with_server(() => {
    ann = add_account("ann", "member").client
    guests = [add_account("bo", "member").client, add_account("cy", "member").client]
    home = add_household(ann)
    expect admin().post("{home}/invitation", "").status() == 404

    (earlier, latest) = (invitation(ann, home), invitation(ann, home))
    expect guests[0].post("/memberships", earlier).status() == 404
    statuses = tasks.map_index(2, at => guests[at].post("/memberships", latest).status())
    expect statuses.sorted() == [201, 404]

    joined = guests[statuses.find(201) else panic("one joined")]
    expect joined.get("/households").text_at("items.0.name") == "Home"
    expect joined.post("{home}/invitation", "").status() == 403
  })
}

test "an owner removes members, and the others may only leave" {
  with_server(() => {
    ann = add_account("ann", "member")
    (bo, cy) = (add_account("bo", "member"), add_account("cy", "member"))
    home = add_household(ann.client)
    members = "{home}/members"
    for guest in [bo, bo, ann] { let_in(ann.client, home, guest.client) }
    expect bo.client.get(members).json_at("items")
      == `[{"account_id":2,"role":"owner"},{"account_id":3,"role":"member"}]`

    let_in(ann.client, home, cy.client)
    unused = invitation(ann.client, home)
    expect bo.client.delete("{members}/{cy.id}").status() == 403
    expect ann.client.delete("{members}/{ann.id}").status() == 403
    expect ann.client.delete("{members}/{cy.id}").status() == 204
    expect cy.client.post("/memberships", unused).status() == 404
    expect bo.client.delete("{members}/{bo.id}").status() == 204
    expect bo.client.get(members).status() == 404 and cy.client.get(members).status() == 404
  })
}
