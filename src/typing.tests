import tasks
import server/scenarios { Reply, kill, start, wait }
import ./club
import ./recipe { Recipe }

with scenarios

test "each volunteer is asked for a different line, lowest first, and keeps it" {
  club.with_listing([(20, "END"), (10, "CLS")], maze => {
    (ann, bob, cy) = (maze.typist("ann"), maze.typist("bob"), maze.typist("cy"))
    expect ann.next().int_at("number") == 10
    expect bob.next().int_at("number") == 20
    expect cy.next().status() == 204
    expect ann.next().int_at("check") == 67 + 2 * 76 + 3 * 83
  })
}

test "a line goes to someone else after half an hour of silence" {
  club.with_listing([(10, "CLS")], maze => {
    (ann, bob) = (maze.typist("ann"), maze.typist("bob"))
    expect ann.next().int_at("number") == 10
    wait(29m)
    expect bob.next().status() == 204
    wait(1m)
    expect bob.next().int_at("number") == 10
    expect ann.next().status() == 204
  })
}

test "asking again, another try and an answer each start the half hour again" {
  act = each("ask", "type", "answer")
  club.with_checks([(10, 203)], (_, ann, bob) => {
    _ = ann.type_next("X=5")
    wait(20m)
    reply = match act {
      "ask" => ann.next()
      "type" => ann.type_in(10, "X=")
      else => ann.answer(10, "X=6", false)
    }

    expect reply.status() == 200
    wait(29m)
    expect bob.next().status() == 204
    wait(1m)
    prompt = bob.next()
    expect prompt.int_at("number") == 10 and prompt.text_at("status") == "to_type"
  })
}

test "volunteers who ask at once never get the same line" {
  club.with_listing([(10, "CLS"), (20, "END")], maze => {
    typists = [maze.typist("ann"), maze.typist("bob")]
    numbers = simulate(only: [], () => tasks.map_index(2, i => typists[i].next().int_at("number")))
    expect numbers.sorted() == [10, 20]
  })
}

test "the librarian can't type" {
  club.with_listing([(10, "CLS")], maze => {
    expect maze.librarian.post("{maze.path}/next", "").text_at("error") == "not_a_volunteer"
  })
}

test "a mismatch prompts a question, and the line waits for the answer" {
  club.with_listing([(10, "GOTO 100"), (20, "END")], maze => {
    ann = maze.typist("ann")
    expect ann.type_next("GOTO 1O0").text_at("questions.0.repair") == "GOTO 100"
    expect ann.next().text_at("text") == "GOTO 1O0" and maze.count("untyped") == 2

    expect ann.client.post("{maze.path}/lines/10/answer", `{"repair":"GOTO 100"}`).status() == 400
    expect ann.answer(10, "GOTO 101", true).text_at("error") == "not_offered"
    expect ann.answer(10, "GOTO 100", true).text_at("status") == "submitted"
    expect maze.count("settled") == 1 and ann.next().int_at("number") == 20
  })
}

test "a typist who rules out every repair can keep what they typed" {
  club.with_listing([(10, "GOTO 100")], maze => {
    ann = maze.typist("ann")
    expect ann.next().text_at("status") == "to_type"
    expect ann.keep(10).text_at("error") == "nothing_typed"
    _ = ann.type_in(10, "GOTO 1O0")
    expect ann.answer(10, "GOTO 100", false).int_at("questions.size") == 0
    expect ann.keep(10).text_at("text") == "GOTO 1O0" and maze.count("needs_second") == 1
  })
}

// The columns that are asked about, and how many questions are still to come.
fn asked(prompt: Reply) -> (List<Int>, Int) {
  columns =
    List.filled_by(prompt.int_at("questions.size"), at => prompt.int_at("questions.{at}.column"))
  (columns, prompt.int_at("more_questions"))
}

test "later questions come up as others are ruled out, and a new try starts them over" {
  club.with_checks([(10, 522)], (_, ann, _) => {
    expect asked(ann.type_next("OOOOOOO")) == ([1, 2, 3, 4, 5], 2)
    expect asked(ann.answer(10, "0OOOOOO", false)) == ([2, 3, 4, 5, 6], 1)
    expect asked(ann.answer(10, "O0OOOOO", false)) == ([3, 4, 5, 6, 7], 0)
    expect asked(ann.type_in(10, "OOOOOOO")) == ([1, 2, 3, 4, 5], 2)
  })
}

test "a typist may confirm a repair that they had ruled out" {
  club.with_checks([(10, 203)], (maze, ann, _) => {
    _ = ann.type_next("X=5")
    expect asked(ann.answer(10, "X=6", false)) == ([], 0)
    _ = ann.answer(10, "X=6", true)
    expect maze.count("settled") == 1 and maze.text() == "10 X=6\n"
  })
}

test "a typist is unsure only if they say so with their latest try" {
  club.with_checks([(10, 203)], (maze, ann, _) => {
    _ = ann.type_next("X=5", unsure: true)
    _ = ann.client.post("{maze.path}/lines/10/text", `{"text":"X=6"}`)
    expect maze.count("settled") == 1

    other = club.enter_checks(maze.librarian, [(10, 203)], club.plain_sum)
    ann_in_other = club.Typist { ..ann, path: other.path }
    _ = ann_in_other.type_next("X=5")
    _ = ann_in_other.type_next("X=6", unsure: true)
    expect other.count("needs_second") == 1
    expect other.lines().json_at("lines.0.doubts") == `["unsure"]`
  })
}

test "keeping a text ignores the request's body" {
  club.with_checks([(10, 216)], (maze, ann, _) => {
    _ = ann.type_next("END")
    expect ann.client.post("{maze.path}/lines/10/keep", `{"unsure":true}`).status() == 200
    expect maze.lines().json_at("lines.0.doubts") == `["mismatch"]`
  })
}

test "curly quotation marks don't make a string, even with the code of a straight one" {
  codes = Map.of_pairs([('“', u16(34)), ('”', u16(34))])
  recipe = Recipe { ..club.plain_sum, spaces: :skipped, codes }
  club.with_server(() => {
    maze = club.enter_checks(club.log_in("librarian"), [(10, 596)], recipe)
    _ = maze.typist("ann").type_next("PRINT “A B”")
    expect maze.count("settled") == 1 and maze.text() == "10 PRINT “A B”\n"
  })
}

test "a doubtful line goes to one other typist, and no further" {
  (second, stage) = each(("CLS", "settled"), ("CL5", "in_doubt"))
  club.with_listing([(10, "CLS")], maze => {
    (ann, bob, cy) = (maze.typist("ann"), maze.typist("bob"), maze.typist("cy"))
    _ = ann.type_next("CLS", unsure: true)
    expect ann.next().status() == 204
    expect ann.type_in(10, "CLS").text_at("error") == "not_your_line"

    expect not bob.next().contains("CLS")
    bob.submit_next(second)
    expect maze.count(stage) == 1 and cy.next().status() == 204
  })
}

test "a line that's taken over starts afresh, and until then its holder may finish it" {
  club.with_listing([(10, "CLS"), (20, "END")], maze => {
    (ann, bob, cy) = (maze.typist("ann"), maze.typist("bob"), maze.typist("cy"))
    _ = ann.type_next("CL5")
    _ = bob.type_next("EMD")
    wait(2h)
    expect cy.next().text_at("status") == "to_type"
    expect cy.answer(10, "CLS", true).text_at("error") == "nothing_typed"
    expect ann.answer(10, "CLS", true).text_at("error") == "not_your_line"
    expect bob.answer(20, "END", true).text_at("status") == "submitted"
  })
}

// I for 1 at column 1 is out by 24, and so is 8 for 0 at column 3.
test "a correction moves its question up, in any listing, once its line is settled" {
  club.with_listing([(10, "A=0")], earlier => {
    (ann, bob) = (earlier.typist("ann"), earlier.typist("bob"))
    cy = club.enter(earlier.librarian, [(10, "I=0")]).typist("cy")
    expect cy.type_next("I=8").text_at("questions.0.repair") == "1=8"

    _ = ann.type_next("A=8", unsure: true)
    _ = ann.answer(10, "A=0", true)
    expect cy.next().text_at("questions.0.repair") == "1=8"

    _ = bob.type_next("A=8")
    _ = bob.answer(10, "A=0", true)
    expect cy.next().text_at("questions.0.repair") == "I=0"
    expect cy.next().text_at("questions.1.repair") == "1=8"
  })
}

fn waits_for_rivals(maze: club.Listing) -> Bool {
  maze.count("needs_second") == 1
    and maze.readings().json_at("lines.0.doubts") == `["rival_repairs"]`
}

test "a wrongly retyped space waits for a second typist, if another repair had fitted too" {
  club.with_ann_and_bob([(10, `PRINT "No way"`)], (maze, ann, _) => {
    expect ann.type_next(`PRINT "NO way"`).int_at("check") == 1023
    _ = ann.type_in(10, `PRINT "NO  way"`)
    expect waits_for_rivals(maze)
    expect maze.text()
      == "?? 10: more than one repair matched the check value\n" + `10 PRINT "NO  way"` + "\n"
  })
}

test "a quoted space that would fit in two places is two repairs, though neither is offered" {
  club.with_ann_and_bob([(10, `PRINT "A  B C"`)], (maze, ann, bob) => {
    prompt = ann.type_next(`PRINT "A B C"`)
    expect prompt.int_at("check") == 759 and prompt.int_at("questions.size") == 0
    _ = ann.type_in(10, `PRINT "A  B C"`)
    expect waits_for_rivals(maze)

    _ = bob.type_next(`PRINT "A  B C"`)
    expect maze.count("settled") == 1
  })
}

test "a wrong repair with other spacing waits for a second typist" {
  club.with_ann_and_bob([(10, "POKE 53280,0")], (maze, ann, bob) => {
    expect ann.type_next("POKE 53230,0").int_at("check") == 653
    _ = ann.type_in(10, "POKE58230,0")
    expect waits_for_rivals(maze)

    _ = bob.type_next("POKE 53280,0")
    expect maze.count("in_doubt") == 1
    expect maze.lines().json_at("lines.0")
      == `{"number":10,"check":653,"text":"POKE58230,0","other_text":"POKE 53280,0",`
        + `"doubts":["rival_repairs","disagreement"]}`
  })
}

test "a wrong repair after another try and a restart waits for a second typist" {
  club.with_ann_and_bob([(10, "POKE 53280,0")], (maze, ann, _) => {
    for text in ["POKE 53230,0", "POKE 58230"] { _ = ann.type_next(text) }
    kill()
    start([])
    _ = ann.type_in(10, "POKE 58230,0")
    expect waits_for_rivals(maze)
  })
}

test "one typist settles a line if no try of theirs had more than one repair" {
  (page, tries) = each(("X=6", "X=5|X=|X = 6"), ("POKE 53280,0", "POKE 53280,0"))
  club.with_ann_and_bob([(10, page)], (maze, ann, _) => {
    for text in tries.split('|') { _ = ann.type_next(text) }
    expect maze.count("settled") == 1
  })
}

test "a text that's kept has no rival repairs, even once the check value is amended to match" {
  club.with_ann_and_bob([(10, "POKE 53280,0")], (maze, ann, _) => {
    if each(false, true) { _ = ann.type_next("POKE 53230,0") }
    ann.submit_next("POKE 53230,0")
    expect maze.amend(10, 648).status() == 204 and maze.count("settled") == 1
  })
}

test "a typist's tries count for just as long as their draft lasts" {
  event = each("silence", "reset", "same check", "new check", "takeover")
  club.with_ann_and_bob([(10, "POKE 53280,0")], (maze, ann, bob) => {
    for text in ["POKE 53230,0", "POKE 58230"] { _ = ann.type_next(text) }
    wait(30m)
    match event {
      "reset" => {
        id = club.member_id(maze.librarian, "ann")
        expect club.reset_password(maze.librarian, id, "ann password").status() == 204
      }
      "same check" => expect maze.amend(10, 653).status() == 204
      "new check" => for check in [654, 653] { _ = maze.amend(10, check) }
      "takeover" => {
        _ = bob.next()
        wait(30m)
      }
      else => {}
    }

    _ = club.Typist { ..ann, client: club.log_in("ann") }.type_next("POKE 53280,0")
    expect if event is "new check" | "takeover" {
      maze.count("settled") == 1
    } else {
      waits_for_rivals(maze)
    }
  })
}
