// Accounts and their tokens.
import random
import sql
import tasks
import server/scenarios { start }
import ../access { Role }
import ../main { before_forbid_first_admin_token, with_old_data, with_server }
import ./requests {
  Account, add_account, add_household, admin, buy, pantry_of, put_ingredient, with_token,
}

with main

test "only an admin hands out tokens, and a new token ends the last one" {
  with_server(() => {
    for role in ["member", "editor"] {
      ann = add_account("ann", role)
      expect ann.client.post("/accounts/{ann.id}/token", "").status() == 403
      expect admin().post("/accounts/{ann.id}/token", "").status() == 201
      expect ann.client.post("/accounts/{ann.id}/token", "").status() == 401
    }
  })
}

test "no admin gets a token for the first admin's account" {
  with_server(() => {
    expect put_ingredient(admin(), "oil").status() == 204
    home = add_household(admin())
    expect buy(admin(), home, "5 g oil").status() == 204
    second = add_account("bo", "admin").client
    for client in [admin(), second] {
      reply = client.post("/accounts/1/token", "")
      expect reply.status() == 409 and reply.text_at("code") == "first_admin"
    }

    (ed, ann) = (add_account("ed", "editor"), add_account("ann", "member"))
    for other in [ed, ann] {
      expect other.client.post("/accounts/1/token", "").status() == 403
    }

    expect pantry_of(admin(), home) == "5 g oil" and second.get("{home}/pantry").status() == 404

    expect second.post("/accounts/{ann.id}/token", "").status() == 201
    expect ann.client.get("/households").status() == 401
  })
}

const old_tokens: Sql = """
  update account set token_hash = sha256('the-token-for-account-1') where id = 1;
  insert into account (name, role, token_hash) values ('ann', 'member', sha256('the-token-for-ann'));
  insert into household (id, name, owner_id) values ('tenant:1', 'Old', '1');
  insert into st_seat (tenant, who, role) values ('tenant:1', '1', 'owner')
  """

test "only the present ADMIN_TOKEN opens the first admin's account, whatever was issued before" {
  with_old_data(before_forbid_first_admin_token, old_tokens, () => {
    pantry = "/households/tenant:1/pantry"
    expect with_token("ann", "the-token-for-ann").get("/households").status() == 200
    expect with_token("bo", "the-token-for-account-1").get(pantry).status() == 401
    expect admin().get(pantry).status() == 200

    Keys.put("ADMIN_TOKEN", "another token for the admin")
    start([])
    expect with_token("admin", "another token for the admin").get(pantry).status() == 200
    expect admin().get(pantry).status() == 401
  })
}

test "one token opens each account, whichever tokens admins ask for at once" (seed: u64) {
  with_server(() => {
    others = Role.all.map(role => add_account(role.name, role.name))
    accounts: List<Account> = [Account { id: 1, client: admin() }] + others
    admins = [admin(), add_account("bo", "admin").client]

    // Each account has a household, which shows whose a token is.
    homes = accounts.map(account => add_household(account.client))
    var holders = accounts.map(account => List.filled(1, account.client)), rng = random.new(seed)
    for _ in 0..4 {
      asked = admins.map(_ => rng.below(accounts.size))
      replies = tasks.map_index(admins.size, at => {
        admins[at].post("/accounts/{accounts[asked[at]].id}/token", "")
      })

      for at, reply in replies {
        if reply.status() != 201 { continue }
        holders[asked[at]].push(with_token("holder", reply.text_at("token")))
      }

      for at, home in homes {
        expect holders[at].count(client => client.get("{home}/pantry").status() == 200) == 1
      }
    }
  })
}
