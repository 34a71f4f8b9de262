// Dinner From the Pantry: an HTTP service that says what a household can cook, and what to buy.
// Any number of copies can share the database. NOTES.md has the rules that must always hold.

import cores
import error
import json
import keys
import settings
import system
import server/config
import server/db { Db, Tx }
import server/http
import server/slots { Slots }
import ./access { Role }
import ./accounts
import ./cooked
import ./database
import ./households
import ./ingredients
import ./pantry
import ./questions
import ./recipes
import ./replacements
import ./units

fn add_routes(edit router: http.Router<Text>) {
  accounts.add_routes(edit router)
  units.add_routes(edit router)
  ingredients.add_routes(edit router)
  recipes.add_routes(edit router)
  replacements.add_routes(edit router)
  households.add_routes(edit router)
  pantry.add_routes(edit router)
  cooked.add_routes(edit router)
  questions.add_routes(edit router)
  router.health("/healthz", () => true)
}

// A message that repeats what someone wrote is a sentence with values, which keeps them out of the
// log. They're filled in in order, so one that may have braces of its own has to come last.
fn error_reply(request: http.Request, failure: error.Error) -> http.Response {
  (sentence, values) = failure.sentence() else return http.json_errors(request, failure)
  var message = sentence
  for (placeholder, value) in values { message = message.replace("\{{placeholder}}", value) }
  body = json.object().text("error", message).text("code", failure.client_code())
  http.json(failure.status, body.finish())
}

// HOSTS lists the names that the server answers to, and DATABASE_URL names the database.
fn main() {
  system.private_file_modes()  // so that this machine's other users can't read what it saves
  host = settings.host("HOST") else "127.0.0.1"
  port = settings.port("PORT") else 8080
  admin_token = Keys.get("ADMIN_TOKEN") else fail config.invalid("ADMIN_TOKEN", "it isn't set")
  if not keys.has_min_size(admin_token, 16) {
    fail config.invalid("ADMIN_TOKEN", "it's under 16 bytes, so it could be guessed")
  }

  http_config = http.Config { max_body: 1 << 20, staff_role: Int(Role.admin) }

  // Check the settings first, since a migration can't be undone.
  http_config.validate(host)

  // Transactions behave as if they ran one at a time, across all copies of the server. So what a
  // handler has checked is still true when it commits.
  var opened = db.open_from_settings(db.all_serializable())
  opened.migrate<database.Migrations>()

  // Up to four cores serve requests. They share what's created above, and the database's
  // connections. Each has its own copy of anything that's created inside this call.
  with Slots = slots.SlotTable.new() {
    cores.each(config.core_count(port), _ => {
      with Db = opened {
        http.serve(
          host,
          port,
          http_config,
          request => access.sign_in(request, admin_token),
          error_reply,
          add_routes,
        )
      }
    })
  }
}
