// Scenes about the whole server: what's kept secret, who may call what, and what survives a fault.
import tasks
import server/access_test { Customer }
import server/request_search
import server/scenarios { Reply }
import server/two_worlds
import ./club { Typist }
import ./recipe { Recipe }

with scenarios

// Submits `repair` by way of a question about `typed`.
fn submit_repaired(typist: Typist, typed: Str, repair: Str) -> Reply {
  _ = typist.type_next(typed, unsure: true)
  typist.answer(10, repair, true)
}

// Ann's correction differs too, so this fails if it changes the order of Bob's questions.
test "nothing that a second typist can ask for depends on the first reading" {
  set_time_limit(5m)
  two_worlds.run(club.with_server, worlds => {
    maze = club.enter(club.log_in("librarian"), [(10, "I=0")])
    (ann, bob) = (maze.typist("ann"), maze.typist("bob"))
    _ = worlds.secretly_either(
      owner: maze.librarian,
      outsiders: [bob.client],
      () => submit_repaired(ann, "I=8", "I=0"),
      () => submit_repaired(ann, "I=8", "1=8"),
    )

    expect bob.type_next("I=8").int_at("questions.size") == 2
    _ = bob.answer(10, "1=8", false)
    bob.try_to_proofread(10)
  })
}

test "when a typist submits twice at once, only one reading is taken" {
  club.with_listing([(10, "CLS")], maze => {
    ann = maze.typist("ann")
    _ = ann.next()
    statuses = simulate(
      only: [],
      () => tasks.map_index(2, _ => ann.type_in(10, "CLS", unsure: true).status()),
    )
    expect statuses.has(200) and statuses.has(409) and maze.count("needs_second") == 1
  })
}

test "when a release races with a reading, the text has it only if it was accepted" {
  club.with_listing([(10, "CLS")], maze => {
    ann = maze.typist("ann")
    _ = ann.next()
    statuses = simulate(only: [], () => tasks.map_index(2, i => {
      if i == 0 { ann.type_in(10, "CLS").status() } else { maze.release().status() }
    }))

    expect statuses[1] == 200 and statuses[0] is 200 | 409
    expect (ann.text() == "10 CLS\n") == (statuses[0] == 200)
  })
}

test "when a query races with a first reading, the line waits for a second typist either way" {
  club.with_listing([(10, "CLS")], maze => {
    ann = maze.typist("ann")
    _ = ann.next()
    statuses = simulate(only: [], () => tasks.map_index(2, i => {
      if i == 0 { ann.type_in(10, "CLS").status() } else { maze.query_all().status() }
    }))

    expect statuses == [200, 204] and maze.count("needs_second") == 1
  })
}

test "when a ruling races with a query and a second typist, it never takes the line from them" {
  club.with_listing([(10, "CLS")], maze => {
    (ann, bob) = (maze.typist("ann"), maze.typist("bob"))
    ann.submit_next("CLS")
    statuses = simulate(only: [], () => tasks.map_index(2, i => {
      if i == 0 { return maze.rule(10, "CLS").status() }
      expect maze.query(10).status() == 204
      bob.next().status()
    }))

    is_ruled = maze.count("ruled") == 1
    expect statuses == if is_ruled { [204, 204] } else { [409, 200] }
  })
}

// In the next two, the check value is one too high for END.
test "when an amendment races with a keep, the reading is judged by the new value, or is refused" {
  club.with_checks([(20, 216)], (maze, ann, _) => {
    _ = ann.type_next("END")
    statuses = simulate(only: [], () => tasks.map_index(2, i => {
      if i == 0 { ann.keep(20).status() } else { maze.amend(20, 215).status() }
    }))

    is_settled = maze.count("settled") == 1
    expect statuses == if is_settled { [200, 204] } else { [409, 204] }
    expect maze.text()
      == if is_settled { "20 END\n" } else { "?? 20: nobody has typed this line\n" }
  })
}

test "when an amendment races with a ruling, only one is taken, and the text is true to it" {
  club.with_checks([(20, 216)], (maze, ann, bob) => {
    for typist in [ann, bob] { typist.submit_next("END") }
    statuses = simulate(only: [], () => tasks.map_index(2, i => {
      if i == 0 { maze.rule(20, "END", "torn").status() } else { maze.amend(20, 215).status() }
    }))

    is_ruled = maze.count("ruled") == 1
    expect statuses == if is_ruled { [204, 409] } else { [400, 204] }
    expect (maze.text() == "20 END\n") == not is_ruled
  })
}

// This runs many times, with a crash, a power loss or a disk fault at each write in turn.
test "whatever fails, an acknowledged reading is kept and a retry doesn't count twice" {
  set_time_limit(2m)
  club.with_listing([(10, "A=0"), (20, "A=0")], maze => {
    typists = ["ann", "bob"].map(name => {
      typist = maze.typist(name)
      _ = typist.type_next("A=O")
      Typist { ..typist, client: typist.client.with_header("idempotency-key", "confirm") }
    })

    replies = simulate(() => tasks.map_index(2, i => typists[i].answer(10 + 10 * i, "A=0", true)))
    saved = maze.text()
    for i, reply in replies {
      if reply.end is :status(200) { expect saved.contains("{10 + 10 * i} A=0\n") }
    }

    for i, typist in typists {
      expect typist.answer(10 + 10 * i, "A=0", true).status() == 200
    }

    expect maze.text() == "10 A=0\n20 A=0\n"
  })
}

// Takes a listing through each stage, so that the next two tests have requests to start from.
fn set_up(name: Str) -> Customer {
  librarian = club.log_in("librarian")
  maze = club.enter(librarian, [(10, "A=0"), (20, "A=0"), (30, "A=0"), (40, "A=0")])
  (first, second) = (maze.typist(name), maze.typist("{name}2"))
  _ = submit_repaired(first, "A=O", "A=0")
  _ = second.type_next("A=8")
  _ = second.answer(10, "A=0", false)
  _ = second.keep(10)
  _ = first.type_next("A=O")
  _ = second.type_next("A=O")

  codes = Map.of_pairs([('£', u16(96)), ('↑', u16(94))])
  released = club.enter(librarian, [(10, "END")], Recipe { ..club.usual_recipe, codes })
  _ = released.release()
  _ = first.client.get("{released.path}/text")
  _ = first.client.get("{released.path}/lines")

  recipe = `{"weights":[1],"modulus":256,"codes":[["£",96],["↑",94]]}`
  _ = librarian.post("/check-value", `{"number":10,"text":"£","recipe":` + recipe + "}")

  // This is repeated by the tests, so it's for someone whose session they don't need.
  _ = club.reset_password(librarian, club.add_member(librarian, "{name}4"), "a new password")

  spare_id = club.add_member(librarian, "{name}3")
  spare = Typist { client: club.log_in("{name}3"), path: maze.path }
  _ = spare.type_next("A=O")
  _ = maze.query(20)
  _ = maze.amend(10, 1)
  _ = maze.amend(10, club.usual_recipe.check_value(10, "A=0"))
  _ = maze.rule(10, "A=8", misprint: "see the erratum")
  _ = maze.withdraw(10)
  _ = maze.rule(10, "A=0")

  Customer {
    people: [first.client, second.client],
    staff: [librarian],
    staff_only: [
      "/members/*",
      "/check-value",
      "POST /listings",
      "POST /listings/:id/release",
      "GET /listings/:id/readings",
      "POST /listings/:id/query",
      "POST /listings/:id/lines/:number/query",
      "PUT DELETE /listings/*",
    ],
    leavers: [(spare.client, librarian.new_request("DELETE", "/members/{spare_id}", ""))],
  }
}

// The club shares its listings, so this is about roles, and about volunteers who have left.
test "each route refuses those who may not use it" {
  set_time_limit(5m)
  access_test.run(club.with_server, set_up, [:shared("/*")])
}

test "no sequence of requests breaks a rule" (seed: request_search.Seed) {
  set_time_limit(5m)
  request_search.run(club.with_server, seed, set_up)
}
