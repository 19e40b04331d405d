import tasks
import server/scenarios { wait }
import ./club

with scenarios

test "each volunteer is asked for a different line, lowest first, and keeps it" {
  club.with_listing([(20, "END"), (10, "CLS")], maze => {
    (ann, bo, cy) = (maze.typist("ann"), maze.typist("bo"), maze.typist("cy"))
    expect ann.next().int_at("number") == 10
    expect bo.next().int_at("number") == 20
    expect cy.next().status() == 204
    expect ann.next().int_at("check") == 67 + 2 * 76 + 3 * 83
  })
}

test "a line goes to someone else after half an hour of silence" {
  club.with_listing([(10, "CLS")], maze => {
    (ann, bo) = (maze.typist("ann"), maze.typist("bo"))
    expect ann.next().int_at("number") == 10
    wait(29m)
    expect bo.next().status() == 204
    wait(1m)
    expect bo.next().int_at("number") == 10
    expect ann.next().status() == 204
  })
}

test "volunteers who ask at once never get the same line" {
  club.with_listing([(10, "CLS"), (20, "END")], maze => {
    typists = [maze.typist("ann"), maze.typist("bo")]
    numbers = simulate(only: [], () => tasks.map_index(2, i => typists[i].next().int_at("number")))
    expect numbers.sorted() == [10, 20]
  })
}

test "the librarian can't type" {
  club.with_listing([(10, "CLS")], maze => {
    expect maze.librarian.post("{maze.path}/next", "").text_at("error") == "not_a_volunteer"
  })
}

test "a mismatch prompts a question, and the line waits for the answer" {
  club.with_listing([(10, "GOTO 100"), (20, "END")], maze => {
    ann = maze.typist("ann")
    expect ann.type_next("GOTO 1O0").text_at("questions.0.repair") == "GOTO 100"
    expect ann.next().text_at("text") == "GOTO 1O0" and maze.count("untyped") == 2

    expect ann.client.post("{maze.path}/lines/10/answer", `{"repair":"GOTO 100"}`).status() == 400
    expect ann.answer(10, "GOTO 101", true).text_at("error") == "not_offered"
    expect ann.answer(10, "GOTO 100", true).text_at("status") == "submitted"
    expect maze.count("settled") == 1 and ann.next().int_at("number") == 20
  })
}

test "a typist who rules out every repair can keep what they typed" {
  club.with_listing([(10, "GOTO 100")], maze => {
    ann = maze.typist("ann")
    expect ann.next().text_at("status") == "to_type"
    expect ann.keep(10).text_at("error") == "nothing_typed"
    _ = ann.type_in(10, "GOTO 1O0")
    expect ann.answer(10, "GOTO 100", false).int_at("questions.size") == 0
    expect ann.keep(10).text_at("text") == "GOTO 1O0" and maze.count("needs_second") == 1
  })
}

test "a doubtful line goes to one other typist, and no further" {
  (second, stage) = each(("CLS", "settled"), ("CL5", "in_doubt"))
  club.with_listing([(10, "CLS")], maze => {
    (ann, bo, cy) = (maze.typist("ann"), maze.typist("bo"), maze.typist("cy"))
    _ = ann.type_next("CLS", unsure: true)
    expect ann.next().status() == 204
    expect ann.type_in(10, "CLS").text_at("error") == "not_your_line"

    expect not bo.next().contains("CLS")
    if bo.type_in(10, second).text_at("status") == "mismatch" { _ = bo.keep(10) }
    expect maze.count(stage) == 1 and cy.next().status() == 204
  })
}

test "a line that's taken over starts afresh, and until then its holder may finish it" {
  club.with_listing([(10, "CLS"), (20, "END")], maze => {
    (ann, bo, cy) = (maze.typist("ann"), maze.typist("bo"), maze.typist("cy"))
    _ = ann.type_next("CL5")
    _ = bo.type_next("EMD")
    wait(2h)
    expect cy.next().text_at("status") == "to_type"
    expect cy.answer(10, "CLS", true).text_at("error") == "nothing_typed"
    expect ann.answer(10, "CLS", true).text_at("error") == "not_your_line"
    expect bo.answer(20, "END", true).text_at("status") == "submitted"
  })
}

// I for 1 at column 1 is out by 24, and so is 8 for 0 at column 3.
test "a correction moves its question up, in any listing, once its line is settled" {
  club.with_listing([(10, "A=0")], earlier => {
    (ann, bo) = (earlier.typist("ann"), earlier.typist("bo"))
    cy = club.enter(earlier.librarian, [(10, "I=0")]).typist("cy")
    expect cy.type_next("I=8").text_at("questions.0.repair") == "1=8"

    _ = ann.type_next("A=8", unsure: true)
    _ = ann.answer(10, "A=0", true)
    expect cy.next().text_at("questions.0.repair") == "1=8"

    _ = bo.type_next("A=8")
    _ = bo.answer(10, "A=0", true)
    expect cy.next().text_at("questions.0.repair") == "I=0"
    expect cy.next().text_at("questions.1.repair") == "1=8"
  })
}
