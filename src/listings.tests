import server/scenarios { Reply, TestClient, anonymous }
import ./club { log_in, volunteer, with_server }

with scenarios

fn enter(client: TestClient, lines: Str) -> Reply {
  client.post(
    "/listings",
    `{"title":"Maze","recipe":{"weights":[1],"modulus":256},"lines":` + lines + "}",
  )
}

test "the librarian enters a listing, and members can browse it" {
  with_server(() => {
    librarian = log_in("librarian")
    ann = volunteer(librarian, "ann")
    lines = `[{"number":20,"check":255},{"number":10,"check":0}]`
    expect enter(ann, lines).status() == 403

    id = enter(librarian, lines).text_at("id")
    expect ann.get("/listings/{id}").int_at("lines.untyped") == 2
    expect ann.get("/listings").text_at("listings.0.title") == "Maze"
    expect ann.get("/listings/nothing").status() == 404
    expect anonymous().get("/listings").status() == 401
  })
}

test "a listing that couldn't be typed is refused whole" {
  with_server(() => {
    librarian = log_in("librarian")
    twice = enter(librarian, `[{"number":10,"check":1},{"number":10,"check":2}]`)
    expect twice.text_at("message") == "line 10 is listed twice"
    expect enter(librarian, `[{"number":10,"check":256}]`).text_at("error") == "impossible_check"
    expect enter(librarian, "[]").text_at("field") == "lines"
    expect librarian.get("/listings").int_at("listings.size") == 0
  })
}

fn try_out(recipe_json: Str) -> Reply {
  log_in("librarian")
    .post("/check-value", `{"number":10,"text":"£ A","recipe":` + recipe_json + "}")
}

test "the librarian tries a recipe on a line" {
  with_server(() => {
    spectrum =
      `{"weights":[1,2],"modulus":999,"spaces":"quoted","codes":[{"character":"£","code":96}]}`
    expect try_out(spectrum).int_at("check") == 96 + 2 * 65
    expect try_out(`{"weights":[],"modulus":256}`).text_at("field") == "recipe.weights"
    expect try_out(`{"weights":[1],"modulus":0}`).text_at("field") == "recipe.modulus"
  })
}
