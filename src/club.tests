// Helpers for the scenes, which run the real server on a simulated network, disk and clock.
import json
import server/scenarios { Reply, TestClient, anonymous, as_user }
import ./main
import ./recipe { Recipe }

pub fn with_server(scene: fn()) {
  settings = ["LIBRARIAN_NAME=librarian", "LIBRARIAN_PASSWORD=librarian password"]
  scenarios.run(main.main, settings: settings, scene)
}

pub fn try_password(name: Str, password: Str) -> Reply {
  anonymous().post("/login", json.object().put("name", name).put("password", password).finish())
}

pub fn log_in(name: Str) -> TestClient {
  as_user(name)
    .with_login(anonymous().post("/login", "name={name}&password={name}+password", :form))
}

// Has the librarian add a volunteer, and returns the member's id.
pub fn add_member(librarian: TestClient, name: Str) -> Text {
  body = json.object().put("name", name).put("password", "{name} password").finish()
  librarian.post("/members", body).text_at("id")
}

pub fn volunteer(librarian: TestClient, name: Str) -> TestClient {
  _ = add_member(librarian, name)
  log_in(name)
}

pub fn member_id(librarian: TestClient, name: Str) -> Text {
  listed = librarian.get("/members")
  for at in 0..listed.int_at("members.size") {
    if listed.text_at("members.{at}.name") == name { return listed.text_at("members.{at}.id") }
  }

  panic("there's no such member")
}

pub fn reset_password(caller: TestClient, id: Str, password: Str) -> Reply {
  caller.put("/members/{id}/password", json.object().put("password", password).finish())
}

// Each character is weighted by its position.
pub const usual_recipe = Recipe { weights: [1], step: 1, modulus: 65_536, spaces: :quoted }

// It can't notice a swap, or a space outside quotation marks.
pub const plain_sum = Recipe { weights: [1], modulus: 65_536, spaces: :quoted }

// It's so weak that one line can be given every kind of doubt.
pub const weak_recipe = Recipe { weights: [1], modulus: 24, spaces: :skipped }

pub data Listing { librarian: TestClient, path: Text }

// Enters a listing with these line numbers and check values.
pub fn enter_checks(librarian: TestClient, checks: [(Int, Int)], recipe: Recipe) -> Listing {
  lines = checks.map(((number, check)) => {
    json.object().put("number", number).put("check", check).finish()
  })

  body = `{"title":"Maze","recipe":` + json.encode(recipe) + `,"lines":[` + lines.join(",") + "]}"
  Listing { librarian, path: "/listings/{librarian.post("/listings", body).text_at("id")}" }
}

// Enters the listing whose page has these numbers and texts, with their right check values.
pub fn enter(librarian: TestClient, page: [(Int, Str)], recipe: Recipe = usual_recipe) -> Listing {
  enter_checks(librarian, checks_of(page, recipe), recipe)
}

fn checks_of(page: [(Int, Str)], recipe: Recipe) -> List<(Int, Int)> {
  page.map(((number, text)) => (number, Int(recipe.check_value(number, text))))
}

pub fn with_listing(page: [(Int, Str)], scene: fn(Listing)) {
  with_server(() => scene(enter(log_in("librarian"), page)))
}

// A volunteer at work on one listing.
pub data Typist { client: TestClient, path: Text }

pub fn Listing.typist(self, name: Str) -> Typist {
  Typist { client: volunteer(@librarian, name), path: @path }
}

pub fn Typist.next(self) -> Reply { @client.post("{@path}/next", "") }

pub fn Typist.type_in(self, number: Int, text: Str, unsure: Bool = false) -> Reply {
  body = json.object().put("text", text).put("unsure", unsure).finish()
  @client.post("{@path}/lines/{number}/text", body)
}

pub fn Typist.answer(self, number: Int, repair: Str, on_page: Bool) -> Reply {
  body = json.object().put("repair", repair).put("on_page", on_page).finish()
  @client.post("{@path}/lines/{number}/answer", body)
}

pub fn Typist.keep(self, number: Int) -> Reply { @client.post("{@path}/lines/{number}/keep", "") }

// Asks for the next line and types it.
pub fn Typist.type_next(self, text: Str, unsure: Bool = false) -> Reply {
  @type_in(@next().int_at("number"), text, unsure)
}

// Submits this text for the next line, whether or not it matches.
pub fn Typist.submit_next(self, text: Str, unsure: Bool = false) {
  prompt = @type_next(text, unsure)
  if prompt.text_at("status") == "mismatch" { _ = @keep(prompt.int_at("number")) }
}

// These two are the club's text as a volunteer gets it.
pub fn Typist.text(self) -> Text { @client.get("{@path}/text").body }

pub fn Typist.lines(self) -> Reply { @client.get("{@path}/lines") }

// Tries the routes that are the librarian's alone, with arguments that would work for the
// librarian.
pub fn Typist.try_to_proofread(self, number: Int) {
  ruling = "{@path}/lines/{number}/ruling"
  expect @client.put(ruling, `{"text":"A","misprint":"torn"}`).status() == 403
  expect @client.delete(ruling).status() == 403
  expect @client.get("{@path}/readings").status() == 403
  expect @client.put("{@path}/lines/{number}/check", `{"check":1}`).status() == 403
}

pub fn Listing.count(self, stage: Str) -> Int { @librarian.get(@path).int_at("lines.{stage}") }

pub fn Listing.text(self) -> Text { @librarian.get("{@path}/text").body }

pub fn Listing.lines(self, query: Str = "") -> Reply { @librarian.get("{@path}/lines?{query}") }

pub fn Listing.readings(self, query: Str = "") -> Reply {
  @librarian.get("{@path}/readings?{query}")
}

// Follows a list of lines to its end. `get_page` is given each page's `from`.
pub fn line_numbers_in_pages(get_page: fn(Str) -> Reply) -> List<Int> {
  var numbers = List<Int>(), from = ""
  loop {
    page = get_page(from)
    for at in 0..page.int_at("lines.size") { numbers.push(page.int_at("lines.{at}.number")) }
    if not page.body.contains(`"next"`) { return numbers }
    from = page.text_at("next")
  }
}

pub fn Listing.enter_line(self, number: Int, check: Int) -> Reply {
  @librarian.put("{@path}/lines/{number}", json.object().put("check", check).finish())
}

pub fn Listing.remove_line(self, number: Int) -> Reply {
  @librarian.delete("{@path}/lines/{number}")
}

pub fn Listing.release(self) -> Reply { @librarian.post("{@path}/release", "") }

pub fn Listing.query(self, number: Int) -> Reply {
  @librarian.post("{@path}/lines/{number}/query", "")
}

pub fn Listing.query_all(self) -> Reply { @librarian.post("{@path}/query", "") }

pub fn Listing.rule(self, number: Int, text: Str, misprint: Str? = none) -> Reply {
  var body = json.object().put("text", text)
  if misprint is some(reason) { body = body.put("misprint", reason) }
  @librarian.put("{@path}/lines/{number}/ruling", body.finish())
}

pub fn Listing.withdraw(self, number: Int) -> Reply {
  @librarian.delete("{@path}/lines/{number}/ruling")
}

pub fn Listing.amend(self, number: Int, check: Int) -> Reply {
  @librarian.put("{@path}/lines/{number}/check", json.object().put("check", check).finish())
}

// Runs a scene about a listing under a plain sum, with the volunteers Ann and Bob.
pub fn with_ann_and_bob(page: [(Int, Str)], scene: fn(Listing, Typist, Typist)) {
  with_checks(checks_of(page, plain_sum), scene)
}

// The same, given the check values that the librarian enters, which may be wrong.
pub fn with_checks(checks: [(Int, Int)], scene: fn(Listing, Typist, Typist)) {
  with_server(() => {
    listing = enter_checks(log_in("librarian"), checks, plain_sum)
    scene(listing, listing.typist("ann"), listing.typist("bob"))
  })
}
