// A service that leads volunteers through retyping program listings from magazine pages.
//
// Settings: HOST, PORT, HOSTS (the names that it answers to), DATA (the folder for its data), and
// LIBRARIAN_NAME with LIBRARIAN_PASSWORD, which add a librarian.

import cores
import settings
import system
import server/auth
import server/config
import server/http
import server/members
import server/private_rows
import server/saved_state
import ./access
import ./accounts
import ./listings
import ./privacy
import ./proofreading
import ./state { database, librarian_role }
import ./transcript
import ./typing

// These are the only ways to what a volunteer has typed, or the librarian has ruled.
// src/access.stet says whom each lets in, and the rules only pass or refuse a change.
claim never uses private_rows.read_as except [
  access.judged_line,
  access.own_draft,
  access.readings_of,
  access.ruling_on,
  access.verdict_on,
  state.State.rules,
]

// A draft or a reading is only ever made by `apply`, for a request to one of these three routes.
// `rule` makes only a ruling, and `amend_check` only rechecks, as their own claims say.
claim never uses private_rows.Private.new except [
  typing.apply,
  proofreading.rule,
  proofreading.amend_check,
]

claim never uses typing.apply except [typing.act_on_line]
claim never uses typing.act_on_line except [typing.type_in, typing.answer, typing.keep]

fn add_routes(edit router: http.Router<Text>) {
  accounts.add_routes(edit router)
  listings.add_routes(edit router)
  typing.add_routes(edit router)
  proofreading.add_routes(edit router)
  transcript.add_routes(edit router)
  router.health("/healthz", () => true)
}

fn sign_in(request: http.SignInRequest) -> auth.SignIn<Text> {
  members.identify_caller(request, database.members())
}

pub fn main() {
  system.private_file_modes()  // so that this machine's other users can't read what it saves
  host = settings.host("HOST") else "127.0.0.1"
  port = settings.port("PORT") else 8080
  http_config = http.Config { max_body: 65_536, staff_role: librarian_role, logged_params: ["id"] }

  // Check the settings first, since opening the data may upgrade it, and that can't be undone.
  http_config.validate(host)
  with saved_state.Store = database.open() {
    members.add_admin_from_env("LIBRARIAN_NAME", "LIBRARIAN_PASSWORD", database, librarian_role)
    cores.each(config.core_count(port), _ => {
      http.serve(
        host,
        port,
        http_config,
        sign_in,
        http.coded_errors,
        add_routes,
        store: database.upkeep(),
      )
    })
  }
}
