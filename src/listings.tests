import server/scenarios { anonymous }
import ./club { log_in, with_server }

with scenarios

test "the librarian enters a listing, and a stranger can't" {
  with_server(() => {
    expect log_in("librarian").post("/listings", `{"title":"Maze"}`).text_at("title") == "Maze"
    expect anonymous().post("/listings", `{"title":"Maze"}`).status() == 401
  })
}
