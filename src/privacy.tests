// These try on the whole server what privacy.stet proves of its parts. Each plays a scene twice,
// with different work by Ann, and fails if Bob is sent anything different.
import server/scenarios { Reply, wait }
import server/two_worlds
import ./club

with scenarios

// Ann types `typed`, and confirms `repair` or else keeps it. That leaves just these doubts.
data FirstReading { typed: Text, unsure: Bool = false, repair: Text? = none, doubts: Text }

const plainly_unsure = FirstReading { typed: ">", unsure: true, doubts: `["unsure"]` }

fn submit_first(maze: club.Listing, ann: club.Typist, reading: FirstReading) -> Reply {
  var reply = ann.type_next(reading.typed, reading.unsure)
  if reply.text_at("status") == "mismatch" {
    reply = if reading.repair is some(repair) { ann.answer(10, repair, true) } else { ann.keep(10) }
  }

  expect maze.lines().json_at("lines.0.doubts") == reading.doubts
  reply
}

// Bob tries all that he can without submitting. His draft has repairs that are Ann's readings.
fn probe(bob: club.Typist) {
  expect bob.next().text_at("status") == "to_type"
  expect bob.keep(10).text_at("error") == "nothing_typed"
  expect bob.answer(10, ">", true).text_at("error") == "nothing_typed"
  expect bob.type_in(10, "))g").int_at("questions.size") > 1
  expect bob.answer(10, ">)g", false).text_at("status") == "mismatch"
  expect bob.answer(10, ">", true).text_at("error") == "not_offered"
  expect bob.next().text_at("text") == "))g"
  bob.try_to_proofread(10)
}

test "a second typist can't tell which doubt the first reading has" {
  set_time_limit(5m)
  other = each(
    FirstReading { typed: "))g", doubts: `["mismatch"]` },
    FirstReading { typed: "X", unsure: true, doubts: `["unsure","mismatch"]` },
    FirstReading { typed: "))g", repair: ")>g", doubts: `["rival_repairs"]` },
    FirstReading { typed: "I=0", doubts: `["look_alike"]` },
    FirstReading { typed: `" Z"`, doubts: `["unchecked_spaces"]` },
  )

  two_worlds.run(club.with_server, worlds => {
    maze = club.enter(club.log_in("librarian"), [(10, ">")], club.weak_recipe)
    (ann, bob) = (maze.typist("ann"), maze.typist("bob"))
    _ = worlds.secretly_either(
      owner: maze.librarian,
      outsiders: [bob.client],
      () => submit_first(maze, ann, plainly_unsure),
      () => submit_first(maze, ann, other),
    )

    probe(bob)
  })
}

// Each is kept while the check value is wrong. Then one has a look-alike, and the other no match.
test "a second typist can't tell what an amended check value did for the first reading" {
  set_time_limit(5m)
  two_worlds.run(club.with_server, worlds => {
    maze = club.enter_checks(club.log_in("librarian"), [(10, 18)], club.weak_recipe)
    (ann, bob) = (maze.typist("ann"), maze.typist("bob"))
    _ = worlds.secretly_either(
      owner: maze.librarian,
      outsiders: [bob.client],
      () => submit_first(maze, ann, FirstReading { typed: "I=0", doubts: `["mismatch"]` }),
      () => submit_first(maze, ann, FirstReading { typed: "))g", doubts: `["mismatch"]` }),
    )

    expect maze.amend(10, club.weak_recipe.check_value(10, ">")).status() == 204
    probe(bob)
  })
}

// A draft is hidden from the librarian too, so here it's only its typist who can tell.
test "whoever takes a line over learns nothing of the draft that was left behind" {
  set_time_limit(5m)
  has_first_reading = each(false, true)
  two_worlds.run(club.with_server, worlds => {
    maze = club.enter(club.log_in("librarian"), [(10, ">")], club.weak_recipe)
    (ann, bob) = (maze.typist("ann"), maze.typist("bob"))
    if has_first_reading { _ = submit_first(maze, maze.typist("cy"), plainly_unsure) }
    _ = worlds.secretly_either(
      owner: ann.client,
      outsiders: [bob.client],
      () => ann.next(),
      () => {
        _ = ann.type_next("))g", unsure: true)
        ann.answer(10, ")>g", false)
      },
    )

    _ = ann.next()
    wait(30m)
    probe(bob)
  })
}

// two_worlds has Bob submit Ann's text as a guess, and the counts may then show whether he agreed.
// So her two readings differ only in spaces that don't count.
test "a second typist learns nothing of a ruling, or of the reading that it stood for" {
  set_time_limit(5m)
  is_withdrawn = each(false, true)
  two_worlds.run(club.with_server, worlds => {
    maze = club.enter(club.log_in("librarian"), [(10, "END")], club.plain_sum)
    (ann, bob) = (maze.typist("ann"), maze.typist("bob"))
    _ = worlds.secretly_either(
      owner: maze.librarian,
      outsiders: [bob.client],
      () => type_and_rule(maze, ann, "END", none),
      () => type_and_rule(maze, ann, "E N D", "torn"),
    )

    _ = maze.query(10)
    if is_withdrawn { _ = maze.withdraw(10) }
    expect bob.next().status() == if is_withdrawn { 200 } else { 204 }
    expect bob.keep(10).status() == 409 and bob.answer(10, "END", true).status() == 409
    expect bob.type_in(10, "EMD").status() == if is_withdrawn { 200 } else { 409 }
    bob.try_to_proofread(10)
  })
}

fn type_and_rule(maze: club.Listing, ann: club.Typist, text: Str, misprint: Str?) -> Reply {
  ann.submit_next(text)
  maze.rule(10, if misprint is none { text } else { "{text}S" }, misprint)
}
