// The routes by which the librarian enters and looks after listings, and members browse them.
import error
import json { Json }
import server/http { Created, Request, Response, SignedIn, Staff }
import server/verbs { Verbs }
import ./line_text { LineNumber, LineText }
import ./lines { Line, Stage }
import ./paging { Wanted }
import ./recipe { CheckValue, Recipe }
import ./state { database, LineKey, Listing, State, Title }

pub fn add_routes(edit router: http.Router<Text>) {
  router.read("GET /listings", list)
  router.read("GET /listings/:id", show)
  router.write("POST /listings/:id/release", release)
  router.write("DELETE /listings/:id", remove)
  router.write("PUT /listings/:id/lines/:number", enter_line)
  router.write("DELETE /listings/:id/lines/:number", remove_line)
  router.read("POST /check-value", try_recipe)
  router.with(http.Options { max_body: 2 << 20 }, group => group.write("POST /listings", create))
}

// How many lines are at each stage.
pub data Counts { untyped: Int, needs_second: Int, settled: Int, in_doubt: Int, ruled: Int }
pub data ListingReply { id: Text, title: Text, recipe: Recipe, released: Bool, lines: Counts }
pub ListingReply is Json

pub fn describe(state: State, id: Str, listing: Listing) -> ListingReply {
  lines = Counts {
    untyped: count_at(state, id, :untyped),
    needs_second: count_at(state, id, :needs_second),
    settled: count_at(state, id, :settled),
    in_doubt: count_at(state, id, :in_doubt),
    ruled: count_at(state, id, :ruled),
  }

  ListingReply {
    id,
    title: listing.title,
    recipe: listing.recipe,
    released: listing.is_released,
    lines,
  }
}

fn count_at(state: State, id: Str, stage: Stage) -> Int {
  state.lines.count_by(it => it.stage, (id, stage.name))
}

data ListingPage is Json { listings: List<ListingReply>, next: Text? }

fn list(_: SignedIn<Text>, request: Request, wanted: Wanted) -> ListingPage {
  database.read(request, state => {
    page = state.listings.all()
      .page(wanted.from, wanted.limit, (id, listing) => describe(state, id, listing))
    ListingPage { listings: page.items, next: page.next }
  })
}

fn show(_: SignedIn<Text>, request: Request, id: Str) -> ListingReply {
  database.read(request, state => describe(state, id, error.found(state.listings.get(id))))
}

const max_lines = 10_000

data NewLine { number: LineNumber, check: CheckValue }
type NewLines = List<NewLine> where 1 <= it.size <= max_lines, "must have 1 to 10,000 lines"
data NewListing is Json { title: Title, recipe: Recipe, lines: NewLines }

fn create(librarian: Staff<Text>, request: Request, new: NewListing) -> Response {
  database.write(request, librarian, (state, tx) => {
    id = tx.new_id()
    listing = Listing { title: new.title, recipe: new.recipe }
    spec earlier = state.lines
    for NewLine { number, check } in new.lines {
      invariant every key: LineKey {
        identical(state.lines.row(key), earlier.row(key))
          or (earlier.row(key) is none
            and key.0 == id
            and state.lines.row(key) is some(line)
            and line == Line { check: line.check })
      }

      if state.lines.has((id, number)) {
        fail error.bad_request("line {number} is listed twice", code: "repeated_line")
      }

      state.lines.insert((id, number), untyped_line(new.recipe, number, check))
    }

    state.listings.insert(id, listing)
    Created(describe(state, id, listing)).respond()
  })
}

fn untyped_line(recipe: Recipe, number: LineNumber, check: CheckValue) -> Line {
  claim if succeeds { result == Line { check } }

  check_possible(recipe, number, check)
  Line { check }
}

// Fails with 400 if the recipe could never give this value.
pub fn check_possible(recipe: Recipe, number: LineNumber, check: CheckValue) {
  if check >= recipe.modulus {
    fail error.bad_request(
      "line {number}'s check value isn't below the modulus",
      code: "impossible_check",
    )
  }
}

pub data NewCheck { check: CheckValue }
pub NewCheck is Json

// Adds a line, or starts one afresh. Its readings and its ruling go, but its query stays.
fn enter_line(
  librarian: Staff<Text>,
  request: Request,
  id: Str,
  number: LineNumber,
  new: NewCheck,
) -> Response {
  database.write(request, librarian, (state, _) => {
    state.check_unreleased(id)
    listing = error.found(state.listings.get(id))
    line = untyped_line(listing.recipe, number, new.check)
    is_queried = listing.is_queried or state.lines.get((id, number))?.is_queried == true
    state.remove_line((id, number))
    if state.lines.count_under(id) >= max_lines {
      fail error.conflict("a listing has at most 10,000 lines", code: "too_many_lines")
    }

    state.lines.insert((id, number), Line { ..line, is_queried })
    http.empty(204)
  })
}

fn remove_line(librarian: Staff<Text>, request: Request, id: Str, number: LineNumber) -> Response {
  database.write(request, librarian, (state, _) => {
    state.check_unreleased(id)
    _ = error.found(state.lines.get((id, number)))
    state.remove_line((id, number))
    http.empty(204)
  })
}

fn remove(librarian: Staff<Text>, request: Request, id: Str) -> Response {
  database.write(request, librarian, (state, _) => {
    state.check_unreleased(id)
    state.remove_listing(id)
    http.empty(204)
  })
}

// The listing needn't be finished, since whatever is missing or doubtful is marked.
fn release(librarian: Staff<Text>, request: Request, id: Str) -> Response {
  database.write(request, librarian, (state, _) => {
    listing = error.found(state.listings.get(id)).released()
    state.listings.put(id, listing)
    http.json_of(200, describe(state, id, listing))
  })
}

data Sample is Json { recipe: Recipe, number: LineNumber, text: LineText }
data SampleReply is Json { check: Int }

// Lets the librarian try a recipe on a clear line, before volunteers rely on it.
fn try_recipe(_: Staff<Text>, sample: Sample) -> SampleReply {
  SampleReply { check: sample.recipe.check_value(sample.number, sample.text) }
}
