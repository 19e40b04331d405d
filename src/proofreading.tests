import server/scenarios { kill, start }
import ./club { Typist, with_ann_and_bob, with_checks }
import ./recipe { Recipe }

with scenarios

const queried_mark = "the librarian asked for a second typist"

// Where a scene gives the check values, it helps to know that under a plain sum A is 65, END is
// 215, STOP is 326 and GOTO 20 is 411.

test "a queried line that one typist had settled waits for a second, who is told nothing of it" {
  with_ann_and_bob([(30, "POKE 53280,0")], (maze, ann, bob) => {
    as_untyped = ann.next().body
    expect ann.type_in(30, "POKE 52380,0").int_at("check") == 653 and maze.count("settled") == 1
    for _ in 0..2 {
      expect maze.query(30).status() == 204 and maze.count("needs_second") == 1
      expect maze.text() == "?? 30: {queried_mark}\n30 POKE 52380,0\n"
    }

    expect maze.rule(30, "POKE 53280,0").status() == 409
    expect ann.next().status() == 204 and bob.next().body == as_untyped
    _ = bob.type_in(30, "POKE 53280,0")
    expect maze.count("in_doubt") == 1
    expect maze.readings().json_at("lines.0.doubts") == `["queried","disagreement"]`
    expect maze.readings().int_at("lines.0.differs_at") == 7

    expect maze.rule(30, "POKE 53280,0").status() == 204 and maze.text() == "30 POKE 53280,0\n"
  })
}

test "a query leaves a line's holder at work, and is marked only from the first reading" {
  with_ann_and_bob([(10, "X=6")], (maze, ann, _) => {
    _ = ann.type_next("X=5")
    expect maze.query(10).status() == 204
    expect maze.text() == "?? 10: nobody has typed this line\n"
    expect ann.answer(10, "X=6", true).text_at("status") == "submitted"
    expect maze.text() == "?? 10: {queried_mark}\n10 X=6\n"
  })
}

test "a query outlasts entering its line again, but not removing it" {
  is_removed = each(false, true)
  with_checks([(10, 66)], (maze, ann, _) => {
    _ = maze.query(10)
    if is_removed { _ = maze.remove_line(10) }
    _ = maze.enter_line(10, 65)
    _ = ann.type_next("A")
    expect maze.count(if is_removed { "settled" } else { "needs_second" }) == 1
  })
}

test "a listing's query covers its lines, and those that are entered later" {
  with_ann_and_bob([(10, "STOP")], (maze, ann, bob) => {
    expect maze.query_all().status() == 204
    _ = maze.enter_line(40, 215)
    for text in ["STOP", "END"] { _ = ann.type_next(text) }
    expect maze.count("needs_second") == 2

    for text in ["STOP", "END"] { _ = bob.type_next(text) }
    expect maze.query(40).status() == 204 and maze.query_all().status() == 204
    expect maze.count("settled") == 2 and maze.text() == "10 STOP\n40 END\n"

    _ = maze.enter_line(40, 215)
    _ = ann.type_next("END")
    expect maze.count("needs_second") == 1
  })
}

test "a listing's query reopens the lines that one typist had settled, and no other listing's" {
  with_ann_and_bob([(10, "STOP"), (20, "END")], (maze, ann, _) => {
    other = club.enter(maze.librarian, [(10, "END")], club.plain_sum)
    _ = other.typist("cy").type_next("END")
    for text in ["STOP", "END"] { _ = ann.type_next(text) }
    _ = maze.query_all()
    expect maze.count("needs_second") == 2 and other.count("settled") == 1
  })
}

fn repairs_for(typist: Typist) -> List<Text> {
  prompt = typist.next()
  List.filled_by(prompt.int_at("questions.size"), at => prompt.text_at("questions.{at}.repair"))
}

test "a correction stops ranking questions while its line is queried, or ruled to be another text" {
  with_ann_and_bob([(10, "X=6"), (20, "E=6")], (maze, ann, bob) => {
    expect ann.type_next("X=5").int_at("check") == 203
    _ = ann.answer(10, "X=6", true)
    expect ann.type_next("E=5").int_at("check") == 184
    expect repairs_for(ann) == ["E=6", "F=5"]

    _ = maze.query(10)
    expect repairs_for(ann) == ["F=5", "E=6"]
    _ = bob.type_next("X=6")
    expect repairs_for(ann) == ["E=6", "F=5"]

    expect maze.rule(10, "X=6").status() == 204 and repairs_for(ann) == ["E=6", "F=5"]
    expect maze.rule(10, each("6=X", "X =6")).status() == 204 and repairs_for(ann) == ["F=5", "E=6"]
    expect maze.withdraw(10).status() == 204 and repairs_for(ann) == ["E=6", "F=5"]
  })
}

// Each route that makes a change, as its method, its path below the listing's, and a body.
const changes: List<(Text, Text, Text)> = [
  ("POST", "query", ""),
  ("POST", "lines/10/query", ""),
  ("PUT", "lines/10/ruling", `{"text":"END"}`),
  ("DELETE", "lines/10/ruling", ""),
  ("PUT", "lines/10/check", `{"check":216}`),
]

test "only the librarian proofreads, and only a listing that's there and isn't released" {
  (method, path, body) = each(changes)
  with_ann_and_bob([(10, "END")], (maze, ann, _) => {
    _ = ann.type_next("END")
    if method == "DELETE" { _ = maze.rule(10, "END") }
    expect ann.client.call(method, "{maze.path}/{path}", body).status() == 403
    expect maze.librarian.call(method, "/listings/nothing/{path}", body).status() == 404
    if path.contains("10") {
      expect maze.librarian.call(method, "{maze.path}/{path.replace("10", "20")}", body).status()
        == 404
    }

    _ = maze.release()
    expect ann.client.call(method, "{maze.path}/{path}", body).status() == 403
    refusal = maze.librarian.call(method, "{maze.path}/{path}", body)
    expect refusal.status() == 409 and refusal.text_at("error") == "released"
    expect maze.text() == "10 END\n"
  })
}

test "the readings are listed in the order submitted, with where they differ, and no draft" {
  with_ann_and_bob([(10, "GOTO 20"), (20, "END"), (30, "STOP")], (maze, ann, bob) => {
    ann.submit_next("GOTO2O")
    bob.submit_next("GOTO 20")
    ann.submit_next("END", unsure: true)
    _ = bob.type_next("EMD")

    lines = [
      `{"number":10,"check":411,"stage":"in_doubt","doubts":["disagreement"],"readings":[`
        + `{"text":"GOTO2O","unsure":false,"matches":false},`
        + `{"text":"GOTO 20","unsure":false,"matches":true}],"differs_at":6}`,
      `{"number":20,"check":215,"stage":"needs_second","doubts":["unsure"],"readings":[`
        + `{"text":"END","unsure":true,"matches":true}]}`,
      `{"number":30,"check":326,"stage":"untyped","doubts":["not_typed"],"readings":[]}`,
    ]
    expect maze.readings().json_at("lines") == "[{lines.join(",")}]"
    expect maze.readings("stage=in_doubt").json_at("lines") == "[{lines[0]}]"
    expect maze.readings("stage=settled").json_at("lines") == "[]"
  })
}

test "only the librarian lists the readings, even once they're released" {
  with_ann_and_bob([(10, "END")], (maze, ann, _) => {
    ann.submit_next("END")
    if each(false, true) { _ = maze.release() }
    expect ann.client.get("{maze.path}/readings").status() == 403
    expect maze.readings().text_at("lines.0.readings.0.text") == "END"
    expect maze.readings("stage=finished").status() == 400
      and maze.readings("limit=0").status() == 400
    expect maze.librarian.get("/listings/nothing/readings").status() == 404
  })
}

test "the pages of readings have each line at their stage once, in order" {
  limit = each(1..=3)
  (stage, expected) =
    each(("", "0 5 256 999999999"), ("settled", "0 256"), ("untyped", "999999999"))
  with_ann_and_bob([(256, "A"), (0, "A"), (999_999_999, "A"), (5, "A")], (maze, ann, _) => {
    _ = club.enter(maze.librarian, [(7, "A")])
    for unsure in [false, true, false] { ann.submit_next("A", unsure) }

    numbers =
      club.line_numbers_in_pages(from => maze.readings("stage={stage}&limit={limit}&from={from}"))
    expect numbers.map(it => "{it}").join(" ") == expected
  })
}

test "a ruling takes the place of a disagreement until it's withdrawn, and leaves both readings" {
  is_ann_first = each(true, false)
  with_ann_and_bob([(10, "GOTO 20")], (maze, ann, bob) => {
    if is_ann_first { ann.submit_next("GOTO2O") }
    bob.submit_next("GOTO 20", unsure: not is_ann_first)  // Or he'd settle it alone.
    if not is_ann_first { ann.submit_next("GOTO2O") }
    readings = maze.readings("stage=in_doubt").json_at("lines.0.readings")
    unruled = maze.text()

    expect maze.rule(10, "GOTO 20").status() == 204
    kill()
    start([])
    expect maze.text() == "10 GOTO 20\n"
      and maze.count("ruled") == 1
      and maze.count("in_doubt") == 0

    listed = maze.readings("stage=ruled")
    expect listed.json_at("lines.0.readings") == readings
      and listed.json_at("lines.0.doubts") == "[]"
    expect listed.json_at("lines.0.ruling") == `{"text":"GOTO 20"}`
    expect listed.int_at("lines.0.differs_at") == if is_ann_first { 6 } else { 7 }

    expect maze.withdraw(10).status() == 204 and maze.text() == unruled
    expect maze.withdraw(10).status() == 404 and maze.count("in_doubt") == 1
  })
}

test "a ruling names a misprint just when it doesn't match, and that's marked" {
  reason = "see the May erratum"
  with_checks([(20, 216)], (maze, ann, bob) => {
    for typist in [ann, bob] { typist.submit_next("END") }
    before = maze.readings().body
    expect maze.rule(20, "END").status() == 400 and maze.readings().body == before

    expect maze.rule(20, "END", reason).status() == 204
    expect maze.text() == "?? 20: the printed check value is wrong: {reason}\n20 END\n"
    expect maze.lines().json_at("lines.0")
      == `{"number":20,"check":216,"text":"END","doubts":["misprint"],"ruled":true,`
        + `"misprint":"see the May erratum"}`

    // This text does add up to 216.
    expect maze.rule(20, "ENE", reason).status() == 400
    expect maze.rule(20, "ENE").status() == 204 and maze.text() == "20 ENE\n"
  })
}

test "a ruling is within a typist's limits, and its reason is one short line" {
  with_ann_and_bob([(10, "END")], (maze, ann, _) => {
    expect maze.rule(10, "END").text_at("error") == "awaits_typist"
    ann.submit_next("END")
    for text in ["", "A\n20 B", "£".repeat(501)] {
      expect maze.rule(10, text, "torn").status() == 400
    }

    for reason in ["", "torn\n20 B", "torn\t", "£".repeat(201)] {
      expect maze.rule(10, "A", reason).status() == 400
    }

    expect maze.rule(10, "£".repeat(500), "£".repeat(200)).status() == 204
  })
}

test "the club receives a ruling's quoted spaces exactly" {
  with_ann_and_bob([(60, `PRINT "A  B"`)], (maze, ann, bob) => {
    ann.submit_next(`PRINT "A B"`)
    bob.submit_next(`PRINT "A  B`)
    expect maze.readings().int_at("lines.0.differs_at") == 10
    _ = maze.rule(60, `PRINT "A  B"`)
    _ = maze.release()
    expect ann.text() == `60 PRINT "A  B"` + "\n"
    expect ann.lines().json_at("lines.0")
      == `{"number":60,"check":660,"text":"PRINT \"A  B\"","doubts":[],"ruled":true}`
  })
}

test "entering or removing a line discards its ruling" {
  with_ann_and_bob([(10, "END")], (maze, ann, _) => {
    ann.submit_next("END")
    _ = maze.rule(10, "DEN")
    if each(false, true) { _ = maze.remove_line(10) }
    expect maze.enter_line(10, 215).status() == 204
    expect maze.text() == "?? 10: nobody has typed this line\n"
    expect maze.withdraw(10).status() == 404
    ann.submit_next("END")
    expect maze.text() == "10 END\n"
  })
}

test "a query on a ruled line takes effect only when the ruling is withdrawn" {
  with_ann_and_bob([(50, "DATA NEW YORK")], (maze, ann, bob) => {
    expect ann.type_next("DATA NEWYORK").int_at("check") == 841
    _ = maze.rule(50, "DATA NEW YORK")
    expect (if each(false, true) { maze.query_all() } else { maze.query(50) }).status() == 204
    expect maze.count("ruled") == 1 and bob.next().status() == 204
    expect maze.text() == "50 DATA NEW YORK\n"

    expect maze.withdraw(50).status() == 204 and bob.next().int_at("number") == 50
    expect maze.text() == "?? 50: {queried_mark}\n50 DATA NEWYORK\n"
  })
}

test "amending a check value settles a kept reading that now matches" {
  with_checks([(20, 216)], (maze, ann, bob) => {
    ann.submit_next("END")
    expect maze.count("needs_second") == 1 and maze.readings().int_at("lines.0.check") == 216
    expect maze.amend(20, 215).status() == 204
    if each(false, true) {
      kill()
      start([])
    }

    expect maze.readings().json_at("lines.0")
      == `{"number":20,"check":215,"stage":"settled","doubts":[],"readings":[`
        + `{"text":"END","unsure":false,"matches":true}]}`
    expect maze.count("settled") == 1 and maze.text() == "20 END\n" and bob.next().status() == 204
  })
}

test "amending a check value keeps both readings, and putting it back restores the text" {
  with_checks([(10, 417)], (maze, ann, bob) => {
    for typist in [ann, bob] { typist.submit_next("GOTO 20") }
    expect maze.count("in_doubt") == 1
    before = maze.text()

    expect maze.amend(10, 411).status() == 204
    expect maze.count("settled") == 1 and maze.count("in_doubt") == 0
    expect maze.readings().int_at("lines.0.readings.size") == 2 and maze.text() == "10 GOTO 20\n"
    expect maze.amend(10, 417).status() == 204 and maze.text() == before
  })
}

test "a settled line that no longer matches waits for a second typist" {
  with_ann_and_bob([(30, "X=6")], (maze, ann, bob) => {
    _ = ann.type_next("X=5")
    _ = ann.answer(30, "X=6", true)
    expect maze.count("settled") == 1 and maze.amend(30, 202).status() == 204
    expect maze.text() == "?? 30: it doesn't match its printed check value\n30 X=6\n"
    expect ann.next().status() == 204

    prompt = bob.next()
    expect prompt.int_at("number") == 30 and prompt.int_at("check") == 202
    _ = bob.type_in(30, "X=5")
    expect maze.count("in_doubt") == 1
    expect maze.lines().json_at("lines.0")
      == `{"number":30,"check":202,"text":"X=5","other_text":"X=6","doubts":["disagreement"]}`
  })
}

test "a query outlasts an amended check value" {
  with_checks([(40, 320)], (maze, ann, bob) => {
    _ = maze.query(40)
    expect ann.type_next("STOP").int_at("check") == 320
    _ = ann.keep(40)
    expect maze.amend(40, 326).status() == 204 and maze.count("needs_second") == 1
    expect maze.readings().json_at("lines.0.doubts") == `["queried"]`
    _ = bob.type_next("STOP")
    expect maze.count("settled") == 1
  })
}

test "a new check value ends its line's hold and draft, and the same value doesn't" {
  with_checks([(20, 216), (30, 216)], (maze, ann, bob) => {
    for typist in [ann, bob] {
      expect typist.type_next("END").text_at("status") == "mismatch"
    }

    expect maze.amend(20, 216).status() == 204 and ann.next().text_at("text") == "END"

    expect maze.amend(20, 215).status() == 204 and ann.keep(20).status() == 409
    expect maze.readings().json_at("lines.0")
      == `{"number":20,"check":215,"stage":"untyped","doubts":["not_typed"],"readings":[]}`
    prompt = ann.next()
    expect prompt.int_at("number") == 20 and prompt.int_at("check") == 215
    expect prompt.text_at("status") == "to_type" and not prompt.body.contains(`"text"`)
    expect bob.next().text_at("text") == "END" and bob.next().int_at("check") == 216
  })
}

test "a ruled line's check value is amended only once the ruling is withdrawn" {
  with_checks([(20, 216)], (maze, ann, bob) => {
    for typist in [ann, bob] { typist.submit_next("END") }
    _ = maze.rule(20, "END", "torn")
    before = maze.readings().body
    refusal = maze.amend(20, each(215, 216))
    expect refusal.status() == 409 and refusal.text_at("error") == "ruled"
    expect maze.readings().body == before

    _ = maze.withdraw(20)
    expect maze.amend(20, 215).status() == 204 and maze.text() == "20 END\n"
    _ = maze.enter_line(20, 215)
    expect maze.count("untyped") == 1 and maze.readings().json_at("lines.0.readings") == "[]"
  })
}

test "an amendment that's refused changes no check value, and adds no line" {
  with_checks([(20, 216)], (maze, ann, _) => {
    path = "{maze.path}/lines/20/check"
    for check in [65_536, -1] { expect maze.amend(20, check).status() == 400 }
    expect maze.librarian.put(path, `{}`).status() == 400
    expect maze.amend(21, 215).status() == 404
    expect ann.client.put(path, `{"check":215}`).status() == 403
    _ = maze.release()
    expect maze.amend(20, 215).status() == 409

    listed = maze.readings()
    expect listed.int_at("lines.size") == 1 and listed.int_at("lines.0.check") == 216
  })
}

test "a kept reading is ambiguous just if the amended value can't vouch for it" {
  (modulus, text, doubts) = each(
    (31, "A=0", `["look_alike"]`),  // O and 0 are 31 apart.
    (32, `?"#"`, `["unchecked_spaces"]`),
    (256, "X=5", "[]"),   // X=6 matches the wrong value, which is one too high.
    (256, `?"#"`, "[]"),  // One quoted space more matches the value that's 32 too high.
  )

  recipe = Recipe { weights: [1], modulus }
  right = recipe.check_value(10, text)
  wrong = (right + if modulus == 256 { each(1, 32) } else { 1 }) % modulus
  club.with_server(() => {
    maze = club.enter(club.log_in("librarian"), [(10, text)], recipe)
    _ = maze.amend(10, wrong)
    maze.typist("ann").submit_next(text)
    for check in [(right + 2) % modulus, right, wrong, right] { _ = maze.amend(10, check) }
    expect maze.readings().json_at("lines.0.doubts") == doubts
    expect maze.count(if doubts == "[]" { "settled" } else { "needs_second" }) == 1
  })
}

test "a reading has the doubts that it had when its check value is put back" {
  (text, doubt) = each(
    (">", "unsure"),
    (")>g", "rival_repairs"),
    ("I=0", "look_alike"),
    (`" Z"`, "unchecked_spaces"),
  )

  right = club.weak_recipe.check_value(10, text)
  club.with_server(() => {
    maze = club.enter(club.log_in("librarian"), [(10, text)], club.weak_recipe)
    ann = maze.typist("ann")
    if doubt == "rival_repairs" { _ = ann.type_next("))g") }
    _ = ann.type_next(text, unsure: doubt == "unsure")
    before = maze.text()
    expect maze.amend(10, (right + 1) % 24).status() == 204 and maze.text() != before
    expect maze.amend(10, right).status() == 204 and maze.text() == before
    expect maze.readings("stage=needs_second").json_at("lines.0.doubts") == "[\"{doubt}\"]"
  })
}

test "a reading that's typed after its line is entered again isn't judged by the old one's recheck" {
  club.with_server(() => {
    maze = club.enter(club.log_in("librarian"), [(10, "I=0")], club.weak_recipe)
    ann = maze.typist("ann")
    ann.submit_next(">")
    _ = maze.amend(10, 0)
    _ = maze.enter_line(10, 14)
    ann.submit_next("I=0")
    expect maze.readings().json_at("lines.0.doubts") == `["look_alike"]`
  })
}
