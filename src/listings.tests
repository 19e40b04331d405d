import server/scenarios { Reply, anonymous }
import ./club { log_in, with_server }

with scenarios

test "the librarian enters a listing, and a stranger can't" {
  with_server(() => {
    expect log_in("librarian").post("/listings", `{"title":"Maze"}`).text_at("title") == "Maze"
    expect anonymous().post("/listings", `{"title":"Maze"}`).status() == 401
  })
}

fn try_out(recipe_json: Str) -> Reply {
  log_in("librarian")
    .post("/check-value", `{"number":10,"text":"£ A","recipe":` + recipe_json + "}")
}

test "the librarian tries a recipe on a line" {
  with_server(() => {
    spectrum =
      `{"weights":[1,2],"modulus":999,"spaces":"quoted","codes":[{"character":"£","code":96}]}`
    expect try_out(spectrum).int_at("check") == 96 + 2 * 65
    expect try_out(`{"weights":[],"modulus":256}`).text_at("field") == "recipe.weights"
    expect try_out(`{"weights":[1],"modulus":0}`).text_at("field") == "recipe.modulus"
  })
}
