import server/scenarios
import ./club { Typist, with_ann_and_bob }

with scenarios

const queried_mark = "the librarian asked for a second typist"

test "a queried line that one typist had settled waits for a second, who is told nothing of it" {
  with_ann_and_bob([(30, "POKE 53280,0")], (maze, ann, bob) => {
    as_untyped = ann.next().body
    expect ann.type_in(30, "POKE 52380,0").int_at("check") == 653 and maze.count("settled") == 1
    for _ in 0..2 {
      expect maze.query(30).status() == 204 and maze.count("needs_second") == 1
      expect maze.text() == "?? 30: {queried_mark}\n30 POKE 52380,0\n"
    }

    expect ann.next().status() == 204 and bob.next().body == as_untyped
    _ = bob.type_in(30, "POKE 53280,0")
    expect maze.count("in_doubt") == 1
    expect maze.librarian.get("{maze.path}/lines").json_at("lines.0.doubts")
      == `["queried","disagreement"]`
  })
}

test "a query leaves a line's holder at work, and is marked only from the first reading" {
  with_ann_and_bob([(10, "X=6")], (maze, ann, _) => {
    _ = ann.type_next("X=5")
    expect maze.query(10).status() == 204
    expect maze.text() == "?? 10: nobody has typed this line\n"
    expect ann.answer(10, "X=6", true).text_at("status") == "submitted"
    expect maze.text() == "?? 10: {queried_mark}\n10 X=6\n"
  })
}

test "a query outlasts a corrected check value, but not its line" {
  is_removed = each(false, true)
  with_ann_and_bob([(10, "B")], (maze, ann, _) => {
    _ = maze.query(10)
    if is_removed { _ = maze.librarian.delete("{maze.path}/lines/10") }
    _ = maze.librarian.put("{maze.path}/lines/10", `{"check":65}`)
    _ = ann.type_next("A")
    expect maze.count(if is_removed { "settled" } else { "needs_second" }) == 1
  })
}

test "a listing's query covers its lines, and those that are entered later" {
  with_ann_and_bob([(10, "STOP")], (maze, ann, bob) => {
    expect maze.query_all().status() == 204
    _ = maze.librarian.put("{maze.path}/lines/40", `{"check":215}`)
    for text in ["STOP", "END"] { _ = ann.type_next(text) }
    expect maze.count("needs_second") == 2

    for text in ["STOP", "END"] { _ = bob.type_next(text) }
    expect maze.query(40).status() == 204 and maze.query_all().status() == 204
    expect maze.count("settled") == 2 and maze.text() == "10 STOP\n40 END\n"

    _ = maze.librarian.put("{maze.path}/lines/40", `{"check":215}`)
    _ = ann.type_next("END")
    expect maze.count("needs_second") == 1
  })
}

test "a listing's query reopens the lines that one typist had settled, and no other listing's" {
  with_ann_and_bob([(10, "STOP"), (20, "END")], (maze, ann, _) => {
    other = club.enter(maze.librarian, [(10, "END")], club.plain_sum)
    _ = other.typist("cy").type_next("END")
    for text in ["STOP", "END"] { _ = ann.type_next(text) }
    _ = maze.query_all()
    expect maze.count("needs_second") == 2 and other.count("settled") == 1
  })
}

fn repairs_for(typist: Typist) -> List<Text> {
  prompt = typist.next()
  List.filled_by(prompt.int_at("questions.size"), at => prompt.text_at("questions.{at}.repair"))
}

test "a queried line's corrections stop ranking questions, until a second typist agrees" {
  with_ann_and_bob([(10, "X=6"), (20, "E=6")], (maze, ann, bob) => {
    expect ann.type_next("X=5").int_at("check") == 203
    _ = ann.answer(10, "X=6", true)
    expect ann.type_next("E=5").int_at("check") == 184
    expect repairs_for(ann) == ["E=6", "F=5"]

    _ = maze.query(10)
    expect repairs_for(ann) == ["F=5", "E=6"]
    _ = bob.type_next("X=6")
    expect repairs_for(ann) == ["E=6", "F=5"]
  })
}

// Each route that makes a change, as its method, its path below the listing's, and a body.
const changes: List<(Text, Text, Text)> = [("POST", "query", ""), ("POST", "lines/10/query", "")]

test "only the librarian proofreads, and only a listing that's there and isn't released" {
  (method, path, body) = each(changes)
  with_ann_and_bob([(10, "END")], (maze, ann, _) => {
    _ = ann.type_next("END")
    expect ann.client.call(method, "{maze.path}/{path}", body).status() == 403
    expect maze.librarian.call(method, "/listings/nothing/{path}", body).status() == 404
    if path.contains("10") {
      expect maze.librarian.call(method, "{maze.path}/{path.replace("10", "20")}", body).status()
        == 404
    }

    _ = maze.librarian.post("{maze.path}/release", "")
    expect ann.client.call(method, "{maze.path}/{path}", body).status() == 403
    refusal = maze.librarian.call(method, "{maze.path}/{path}", body)
    expect refusal.status() == 409 and refusal.text_at("error") == "released"
    expect maze.text() == "10 END\n"
  })
}
