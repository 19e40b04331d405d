import tasks
import server/scenarios { anonymous, as_user, kill, start }
import ./club { try_password, Typist }

with scenarios

test "only the librarian adds, lists and dismisses volunteers" {
  club.with_server(() => {
    librarian = club.log_in("librarian")
    ann = club.volunteer(librarian, "ann")
    bob_id = club.add_member(librarian, "bob")
    expect librarian.get("/members").int_at("members.size") == 3

    twin = `{"name":"twin","password":"twin password"}`
    expect anonymous().post("/members", twin).status() == 401
    expect ann.post("/members", twin).status() == 403
    expect ann.get("/members").status() == 403
    expect ann.delete("/members/{bob_id}").status() == 403
  })
}

test "a dismissed volunteer is signed out and stays out" {
  club.with_server(() => {
    librarian = club.log_in("librarian")
    id = club.add_member(librarian, "ann")
    ann = club.log_in("ann")
    expect librarian.delete("/members/{id}").status() == 204
    expect librarian.get("/members").json_at("members.1.disabled") == "true"
    expect ann.post("/logout", "").status() == 401
    expect anonymous().post("/login", "name=ann&password=ann+password", :form).status() == 403
  })
}

test "a dismissed volunteer's reading stays, and another typist can settle its line" {
  club.with_checks([(10, 215)], (maze, ann, bob) => {
    _ = ann.type_next("END", unsure: true)
    id = club.member_id(maze.librarian, "ann")
    expect maze.librarian.delete("/members/{id}").status() == 204
    expect maze.count("needs_second") == 1
    expect maze.text() == "?? 10: no typist was sure of it\n10 END\n"

    _ = bob.type_next("END")
    expect maze.count("settled") == 1
  })
}

test "logging out ends just that session" {
  club.with_server(() => {
    first = club.volunteer(club.log_in("librarian"), "ann")
    second = club.log_in("ann")
    expect second.post("/logout", "").status() == 204
    expect second.get("/listings").status() == 401 and first.get("/listings").status() == 200
  })
}

test "a volunteer replaces the password that the librarian gave them" {
  club.with_server(() => {
    ann = club.volunteer(club.log_in("librarian"), "ann")
    change = `{"password":"ann password","new_password":"only ann knows"}`
    expect ann.post("/password", change).status() == 200
    expect anonymous().post("/login", "name=ann&password=ann+password", :form).status() == 401
    expect anonymous().post("/login", "name=ann&password=only+ann+knows", :form).status() == 200
  })
}

test "a volunteer whose password is reset keeps her work, and isn't her own second typist" {
  club.with_ann_and_bob([(10, "END"), (20, "X=6")], (maze, ann, bob) => {
    expect ann.type_next("END", unsure: true).int_at("check") == 215
    expect ann.type_next("X=5").int_at("check") == 203
    readings = maze.readings().body

    id = club.member_id(maze.librarian, "ann")
    expect club.reset_password(maze.librarian, id, "a new password").status() == 204
    if each(false, true) {
      kill()
      start([])
    }

    expect ann.next().status() == 401 and try_password("ann", "ann password").status() == 401
    expect maze.readings().body == readings

    back = Typist {
      ..ann,
      client: as_user("ann").with_login(try_password("ann", "a new password")),
    }

    prompt = back.next()
    expect prompt.int_at("number") == 20 and prompt.text_at("text") == "X=5"
    expect back.answer(20, "X=6", true).text_at("status") == "submitted"
    expect back.next().status() == 204
    expect maze.readings().text_at("lines.0.stage") == "needs_second"

    _ = bob.type_next("END")
    expect maze.count("settled") == 2
  })
}

test "a reset that's refused changes no password, and ends no session" {
  club.with_ann_and_bob([(10, "END")], (maze, ann, bob) => {
    librarian = maze.librarian
    id = club.member_id(librarian, "ann")
    expect club.reset_password(librarian, id, "abc").status() == 400
    expect librarian.put("/members/{id}/password", `{}`).status() == 400
    for typist in [ann, bob] {
      expect club.reset_password(typist.client, id, "a new password").status() == 403
    }

    own_id = club.member_id(librarian, "librarian")
    expect club.reset_password(librarian, own_id, "a new password").status() == 403
    expect club.reset_password(librarian, "nobody", "a new password").status() == 404

    expect ann.next().status() == 200 and try_password("ann", "ann password").status() == 200
    expect try_password("librarian", "librarian password").status() == 200
  })
}

test "a reset doesn't let a dismissed volunteer back in" {
  club.with_server(() => {
    librarian = club.log_in("librarian")
    id = club.add_member(librarian, "bob")
    _ = librarian.delete("/members/{id}")
    expect club.reset_password(librarian, id, "a new password").status() == 409
    expect try_password("bob", "bob password").status() == 403
    expect try_password("bob", "a new password").status() == 401
  })
}

test "a reset takes just the passwords that a new volunteer may have" {
  password = each("", "x".repeat(7), "8 letter", "password", "£y".repeat(64), "xy".repeat(2_000))
  club.with_server(() => {
    librarian = club.log_in("librarian")
    new = json.object().put("name", "bob").put("password", password).finish()
    is_allowed = librarian.post("/members", new).status() == 201
    expect club.reset_password(librarian, club.add_member(librarian, "ann"), password).status()
      == if is_allowed { 204 } else { 400 }
  })
}

test "when a reset races with a login, no session of the old password outlasts it" {
  club.with_server(() => {
    librarian = club.log_in("librarian")
    id = club.add_member(librarian, "ann")
    replies = simulate(only: [], () => tasks.map_index(2, i => {
      if i == 0 {
        club.reset_password(librarian, id, "a new password")
      } else {
        try_password("ann", "ann password")
      }
    }))

    expect replies[0].status() == 204 and replies[1].status() is 200 | 401
    if replies[1].status() == 200 {
      expect as_user("ann").with_login(replies[1]).get("/listings").status() == 401
    }
  })
}

test "when a reset races with a reading, she's asked for the line again only if it was refused" {
  club.with_ann_and_bob([(10, "END")], (maze, ann, _) => {
    id = club.member_id(maze.librarian, "ann")
    _ = ann.next()
    statuses = simulate(only: [], () => tasks.map_index(2, i => {
      if i == 0 {
        club.reset_password(maze.librarian, id, "ann password").status()
      } else {
        ann.type_in(10, "END", unsure: true).status()
      }
    }))

    // It's 403 if her session ends while the request is under way.
    expect statuses[0] == 204 and statuses[1] is 200 | 401 | 403
    expect Typist { ..ann, client: club.log_in("ann") }.next().status()
      == if statuses[1] == 200 { 204 } else { 200 }
  })
}

test "a librarian can't reset another's password" {
  club.with_server(() => {
    kill()
    start(["LIBRARIAN_NAME=deputy", "LIBRARIAN_PASSWORD=deputy password"])
    deputy = club.log_in("deputy")
    id = club.member_id(deputy, "librarian")
    expect club.reset_password(deputy, id, "a new password").status() == 403
    expect try_password("librarian", "librarian password").status() == 200
  })
}
