// The routes by which the librarian proofreads a listing before releasing it.
import error
import server/http { Request, Response, Staff }
import server/verbs { Verbs }
import ./line_text { LineNumber }
import ./state { database, LineKey, State }

pub fn add_routes(edit router: http.Router<Text>) {
  router.write("POST /listings/:id/query", query_listing)
  router.write("POST /listings/:id/lines/:number/query", query_line)
}

fn query_listing(librarian: Staff<Text>, request: Request, id: Str) -> Response {
  database.write(request, librarian, (state, _) => {
    state.check_unreleased(id)
    query_all(edit state, id)
    http.empty(204)
  })
}

fn query_all(edit state: State, id: Str) {
  _ = state.listings.update(id, listing => { listing.is_queried = true })
  for key in state.lines.all().under(id).keys() { query(edit state, key) }
}

fn query_line(librarian: Staff<Text>, request: Request, id: Str, number: LineNumber) -> Response {
  database.write(request, librarian, (state, _) => {
    state.check_unreleased(id)
    query(edit state, (id, number))
    http.empty(204)
  })
}

// Fails with 404 if there's no such line.
fn query(edit state: State, key: LineKey) {
  state.lines.put(key, error.found(state.lines.get(key)).queried())
}
