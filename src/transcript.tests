import server/scenarios { kill, start }
import ./club
import ./recipe { Recipe }

test "the text has every line in order, exactly as typed, under a mark for each doubt"
    with scenarios {
  page = [
    (100, "END"),
    (10, `PRINT " A  B `),
    (20, "GOTO 100"),
    (30, "CLS"),
    (40, "RUN"),
    (50, "STOP"),
  ]
  club.with_listing(page, maze => {
    (ann, bob) = (maze.typist("ann"), maze.typist("bob"))
    _ = ann.type_next(`PRINT  " A  B `)
    _ = ann.type_next("GOTO 1O0")
    _ = ann.answer(20, "GOTO 100", true)
    ann.submit_next("CL5")
    _ = bob.type_next("CLS")
    ann.submit_next("RUM", unsure: true)
    _ = ann.type_next("5TOP")  // Its only repair is never confirmed.

    expected = [
      `10 PRINT  " A  B `,
      "20 GOTO 100",
      "?? 30: the two typists disagree",
      "?? 30: the other reading is: CL5",
      "30 CLS",
      "?? 40: no typist was sure of it",
      "?? 40: it doesn't match its printed check value",
      "40 RUM",
      "?? 50: nobody has typed this line",
      "?? 100: nobody has typed this line",
    ]
    expect maze.text() == expected.join("\n") + "\n"

    first = maze.lines("limit=2")
    expect first.text_at("lines.0.text") == `PRINT  " A  B `
      and first.json_at("lines.0.doubts") == "[]"
    expect maze.lines("from={first.text_at("next")}").json_at("lines.0")
      == `{"number":30,"check":468,"text":"CLS","other_text":"CL5","doubts":["disagreement"]}`
  })
}

test "volunteers get the text only once it's released, and then nobody can type" with scenarios {
  club.with_listing([(10, "CLS")], maze => {
    (ann, bob) = (maze.typist("ann"), maze.typist("bob"))
    _ = ann.type_next("CLS", unsure: true)
    _ = bob.type_next("CL5")
    path = "{maze.path}/{each("text", "lines")}"
    expect bob.client.get(path).text_at("error") == "not_released"
    expect bob.client.post("{maze.path}/release", "").status() == 403

    expect maze.release().json_at("released") == "true"
    expect bob.client.get(path).contains("CLS")
    for reply in [bob.next(), bob.type_in(10, "CLS"), bob.answer(10, "CLS", true), bob.keep(10)] {
      expect reply.text_at("error") == "released"
    }
  })
}

// The proofs stop at the handlers. This takes each doubt from a request to a second typist, and to
// both forms of the text.
test "each doubt of a first reading is marked, and is cleared by a second who agrees"
    with scenarios {
  (text, doubt, explanation) = each(
    (">", "unsure", "no typist was sure of it"),
    (")>g", "rival_repairs", "more than one repair matched the check value"),
    ("I=0", "look_alike", "a look-alike character would match the check value too"),
    (`" Z"`, "unchecked_spaces", "the check value doesn't cover its spaces in quotation marks"),
  )

  club.with_server(() => {
    maze = club.enter(club.log_in("librarian"), [(10, text)], club.weak_recipe)
    (ann, bob) = (maze.typist("ann"), maze.typist("bob"))
    if doubt == "rival_repairs" { _ = ann.type_next("))g") }
    _ = ann.type_next(text, unsure: doubt == "unsure")
    expect maze.text() == "?? 10: {explanation}\n10 {text}\n"
    expect maze.lines().json_at("lines.0.doubts") == "[\"{doubt}\"]"
    expect maze.count("needs_second") == 1

    expect bob.type_next(text).text_at("status") == "submitted"
    expect maze.text() == "10 {text}\n"
    expect maze.count("settled") == 1
  })
}

test "a reading's doubts stay marked when the other typist disagrees" with scenarios {
  is_first = each(true, false)
  club.with_server(() => {
    maze = club.enter(club.log_in("librarian"), [(10, "I=0")], club.weak_recipe)
    (ann, bob) = (maze.typist("ann"), maze.typist("bob"))
    if is_first { _ = ann.type_next("I=0", unsure: true) }
    bob.submit_next("X")
    if not is_first { _ = ann.type_next("I=0", unsure: true) }

    expected = [
      "?? 10: no typist was sure of it",
      "?? 10: a look-alike character would match the check value too",
      "?? 10: the two typists disagree",
      "?? 10: the other reading is: X",
      "10 I=0",
    ]
    expect maze.text() == expected.join("\n") + "\n"
  })
}

test "a space in quotation marks that the check value can't count waits for a second typist"
    with scenarios {
  plain_sum = Recipe { weights: [1], modulus: 256 }
  (recipe, printed, typed) = each(
    (Recipe { ..club.usual_recipe, spaces: :skipped }, `PRINT "SCORE ";S`, `PRINT "SCORE";S`),
    (Recipe { ..plain_sum, codes: Map.of_pairs([(' ', u16(0))]) }, `?"A  B"`, `?"A B"`),
    (Recipe { ..plain_sum, modulus: 32 }, `?"A B"`, `?"A  B"`),
    (Recipe { ..plain_sum, step: 1 }, `?"NAME? `, `?"NAME?`),  // The space adds 8 * 32.
  )

  club.with_server(() => {
    maze = club.enter(club.log_in("librarian"), [(10, printed)], recipe)
    expect maze.typist("ann").type_next(typed).text_at("status") == "submitted"
    expect maze.lines().json_at("lines.0.doubts") == `["unchecked_spaces"]`
    expect maze.count("needs_second") == 1
  })
}

test "a repair has a rival even if that's never offered, for touching a space in quotation marks"
    with scenarios {
  (step, printed, typed, repair) = each(
    (u16(0), `PRINT "A  B"`, `PRINT "A B"`, `PRINT  "A B"`),
    (u16(0), `PRINT "AB "`, `PRINT "AB"`, `PRINT  "AB"`),
    (u16(1), `?B "A BC"`, `?B "AB C"`, `? B"AB C"`),
    (u16(0), `?"A A";8`, `?'A A";8`, `?'A A";3`),
  )

  club.with_server(() => {
    recipe = Recipe { weights: [1], step, modulus: 65_536 }
    maze = club.enter(club.log_in("librarian"), [(10, printed)], recipe)
    ann = maze.typist("ann")
    expect ann.type_next(typed).int_at("questions.size") == 1
    expect ann.answer(10, repair, true).text_at("status") == "submitted"
    expect maze.lines().json_at("lines.0.doubts") == `["rival_repairs"]`
    expect maze.count("needs_second") == 1
  })
}

test "the pages have each of a listing's lines once, in order, and no other's" with scenarios {
  limit = each(1..=4)
  club.with_server(() => {
    librarian = club.log_in("librarian")
    _ = club.enter(librarian, [(5, "A")])
    maze = club.enter(librarian, [(256, "A"), (0, "A"), (999_999_999, "A")])
    _ = club.enter(librarian, [(7, "A")])

    expect club.line_numbers_in_pages(from => maze.lines("limit={limit}&from={from}"))
      == [0, 256, 999_999_999]
  })
}

test "where two typists agree and only the second was sure, the club gets the second's spacing"
    with scenarios {
  club.with_ann_and_bob([(10, "DATA NEW YORK")], (maze, ann, bob) => {
    expect ann.type_next("DATA NEWYORK", unsure: true).int_at("check") == 841
    _ = bob.type_next("DATA NEW YORK")
    expect maze.count("settled") == 1 and maze.text() == "10 DATA NEW YORK\n"
    expect maze.readings().json_at("lines.0")
      == `{"number":10,"check":841,"stage":"settled","doubts":[],"readings":[`
        + `{"text":"DATA NEWYORK","unsure":true,"matches":true},`
        + `{"text":"DATA NEW YORK","unsure":false,"matches":true}]}`

    _ = maze.release()
    expect maze.text() == "10 DATA NEW YORK\n"
    kill()
    start([])
    expect ann.text() == "10 DATA NEW YORK\n"
    expect ann.lines().text_at("lines.0.text") == "DATA NEW YORK"
  })
}

test "of two readings that agree, the club gets the first in every other case" with scenarios {
  (ann_is_unsure, bob_is_unsure) = each((false, false), (false, true), (true, true))
  club.with_ann_and_bob([(10, "DATA NEW YORK")], (maze, ann, bob) => {
    _ = maze.query(10)
    _ = ann.type_next("DATA NEWYORK", ann_is_unsure)
    _ = bob.type_next("DATA NEW YORK", bob_is_unsure)
    mark = if ann_is_unsure { "?? 10: no typist was sure of it\n" } else { "" }
    expect maze.text() == "{mark}10 DATA NEWYORK\n"
  })
}
