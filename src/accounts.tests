import server/scenarios { anonymous }
import ./club

with scenarios

test "only the librarian adds, lists and dismisses volunteers" {
  club.with_server(() => {
    librarian = club.log_in("librarian")
    ann = club.volunteer(librarian, "ann")
    bo_id = club.add_member(librarian, "bo")
    expect librarian.get("/members").int_at("members.size") == 3

    twin = `{"name":"twin","password":"twin password"}`
    expect anonymous().post("/members", twin).status() == 401
    expect ann.post("/members", twin).status() == 403
    expect ann.get("/members").status() == 403
    expect ann.delete("/members/{bo_id}").status() == 403
  })
}

test "a dismissed volunteer is signed out and stays out" {
  club.with_server(() => {
    librarian = club.log_in("librarian")
    id = club.add_member(librarian, "ann")
    ann = club.log_in("ann")
    expect librarian.delete("/members/{id}").status() == 204
    expect librarian.get("/members").json_at("members.1.disabled") == "true"
    expect ann.post("/logout", "").status() == 401
    expect anonymous().post("/login", "name=ann&password=ann+password", :form).status() == 403
  })
}

test "a volunteer replaces the password that the librarian gave them" {
  club.with_server(() => {
    ann = club.volunteer(club.log_in("librarian"), "ann")
    change = `{"password":"ann password","new_password":"only ann knows"}`
    expect ann.post("/password", change).status() == 200
    expect anonymous().post("/login", "name=ann&password=ann+password", :form).status() == 401
    expect anonymous().post("/login", "name=ann&password=only+ann+knows", :form).status() == 200
  })
}
