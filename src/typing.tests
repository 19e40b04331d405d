import tasks
import server/scenarios { wait }
import ./club

with scenarios

test "each volunteer is asked for a different line, lowest first, and keeps it" {
  club.with_listing([(20, "END"), (10, "CLS")], maze => {
    (ann, bo, cy) = (maze.typist("ann"), maze.typist("bo"), maze.typist("cy"))
    expect ann.next().int_at("number") == 10
    expect bo.next().int_at("number") == 20
    expect cy.next().status() == 204
    expect ann.next().int_at("check") == 67 + 2 * 76 + 3 * 83
  })
}

test "a line goes to someone else after half an hour of silence" {
  club.with_listing([(10, "CLS")], maze => {
    (ann, bo) = (maze.typist("ann"), maze.typist("bo"))
    expect ann.next().int_at("number") == 10
    wait(29m)
    expect bo.next().status() == 204
    wait(1m)
    expect bo.next().int_at("number") == 10
    expect ann.next().status() == 204
  })
}

test "volunteers who ask at once never get the same line" {
  club.with_listing([(10, "CLS"), (20, "END")], maze => {
    typists = [maze.typist("ann"), maze.typist("bo")]
    numbers = simulate(only: [], () => tasks.map_index(2, i => typists[i].next().int_at("number")))
    expect numbers.sorted() == [10, 20]
  })
}

test "the librarian can't type" {
  club.with_listing([(10, "CLS")], maze => {
    expect maze.librarian.post("{maze.path}/next", "").text_at("error") == "not_a_volunteer"
  })
}
