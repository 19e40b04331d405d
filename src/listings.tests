import server/scenarios { Reply, TestClient, anonymous }
import ./club { log_in, volunteer, with_listing, with_server }

with scenarios

fn post_listing(client: TestClient, lines: Str) -> Reply {
  client.post(
    "/listings",
    `{"title":"Maze","recipe":{"weights":[1],"modulus":256},"lines":` + lines + "}",
  )
}

test "the librarian enters a listing, and members can browse it" {
  with_server(() => {
    librarian = log_in("librarian")
    ann = volunteer(librarian, "ann")
    lines = `[{"number":20,"check":255},{"number":10,"check":0}]`
    expect post_listing(ann, lines).status() == 403

    id = post_listing(librarian, lines).text_at("id")
    expect ann.get("/listings/{id}").int_at("lines.untyped") == 2
    expect ann.get("/listings").text_at("listings.0.title") == "Maze"
    expect ann.get("/listings/nothing").status() == 404
    expect anonymous().get("/listings").status() == 401
  })
}

test "a listing that couldn't be typed is refused whole" {
  with_server(() => {
    librarian = log_in("librarian")
    twice = post_listing(librarian, `[{"number":10,"check":1},{"number":10,"check":2}]`)
    expect twice.text_at("message") == "line 10 is listed twice"
    expect post_listing(librarian, `[{"number":10,"check":256}]`).text_at("error")
      == "impossible_check"
    expect post_listing(librarian, "[]").text_at("field") == "lines"
    expect librarian.get("/listings").int_at("listings.size") == 0
  })
}

fn try_out(recipe_json: Str) -> Reply {
  log_in("librarian")
    .post("/check-value", `{"number":10,"text":"£ A","recipe":` + recipe_json + "}")
}

test "the librarian tries a recipe on a line" {
  with_server(() => {
    spectrum = `{"weights":[1,2],"modulus":999,"spaces":"quoted","codes":[["£",96]]}`
    expect try_out(spectrum).int_at("check") == 96 + 2 * 65
    expect try_out(`{"weights":[],"modulus":256}`).text_at("field") == "recipe.weights"
    expect try_out(`{"weights":[1],"modulus":0}`).text_at("field") == "recipe.modulus"
  })
}

test "entering a line again starts it afresh" {
  club.with_checks([(10, 66)], (maze, ann, bob) => {
    ann.submit_next("A")
    _ = bob.type_next("A")
    expect ann.client.put("{maze.path}/lines/10", `{"check":65}`).status() == 403
    expect maze.enter_line(10, 65536).status() == 400

    expect maze.enter_line(10, 65).status() == 204
    expect bob.keep(10).text_at("error") == "not_your_line"
    expect ann.type_next("A").text_at("status") == "submitted"
    expect maze.text() == "10 A\n"
  })
}

test "the librarian adds and removes lines, and removes a listing" {
  with_listing([(10, "A")], maze => {
    _ = maze.typist("ann").type_next("A")
    expect maze.enter_line(5, 1).status() == 204
    expect maze.text() == "?? 5: nobody has typed this line\n10 A\n"
    expect maze.remove_line(5).status() == 204
    expect maze.remove_line(5).status() == 404
    expect maze.text() == "10 A\n"

    expect maze.librarian.delete(maze.path).status() == 204
    expect maze.librarian.get("{maze.path}/text").status() == 404
  })
}

test "a full listing takes a new line only once another is removed" {
  set_time_limit(2m)
  club.with_checks(List.filled_by(10_000, at => (at + 1, 215)), (maze, _, _) => {
    refusal = maze.enter_line(10_001, 215)
    expect refusal.status() == 409 and refusal.text_at("error") == "too_many_lines"
    expect maze.enter_line(10, 215).status() == 204

    expect maze.remove_line(10).status() == 204
    expect maze.enter_line(10_001, 215).status() == 204 and maze.count("untyped") == 10_000
  })
}

test "a released listing can't be changed" {
  with_listing([(10, "A")], maze => {
    _ = maze.release()
    expect maze.enter_line(10, 1).text_at("error") == "released"
    expect maze.librarian.delete(maze.path + each("", "/lines/10")).text_at("error") == "released"
  })
}
