// The routes by which volunteers type lines.
import error
import json { Json }
import server/http { Request, Response, SignedIn }
import server/verbs { Verbs }
import ./access { Typist }
import ./lines { Line }
import ./state { database, LineKey, State }

pub fn add_routes(edit router: http.Router<Text>) {
  router.write("POST /listings/:id/next", next_line)
}

data Prompt is Json { number: Int, check: Int }

// Asking again gives the same line, until the volunteer has submitted it.
fn next_line(caller: SignedIn<Text>, request: Request, id: Str) -> Response {
  database.write(request, caller, (state, tx) => {
    typist = access.typist_for(tx)
    _ = error.found(state.listings.get(id))
    (key, line) = line_to_offer(state, typist, id, tx.now) else return http.empty(204)
    state.lines.put(key, line.held_for(typist.id, tx.now))
    http.json_of(200, Prompt { number: key.1, check: line.check })
  })
}

// The line that the typist already holds, or else the lowest that's open to them.
fn line_to_offer(state: State, typist: Typist, id: Str, now: Moment) -> (LineKey, Line)? {
  if state.lines.find(it => it.holder, (id, typist.id)) is some(held) { return held }
  for row in state.lines.all_with_key(it => it.waiting, id) {
    if row.value().is_open_to(typist.id, now) { return (row.key(), row.value()) }
  }

  none
}
