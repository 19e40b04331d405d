// The routes by which volunteers type lines.
import error
import json { Json }
import server/http { Request, Response, SignedIn }
import server/private_rows { Private }
import server/verbs { Verbs }
import ./access { Typist }
import ./line_text { LineNumber, LineText }
import ./lines { Line }
import ./prompts { Prompt }
import ./reading { Act, Draft, Reading }
import ./recipe { PrintedLine }
import ./state { database, fits_readings, LineKey, Lines, precedent, reading_key, State }

pub fn add_routes(edit router: http.Router<Text>) {
  router.write("POST /listings/:id/next", next_line)
  router.write("POST /listings/:id/lines/:number/text", type_in)
  router.write("POST /listings/:id/lines/:number/answer", answer)
  router.write("POST /listings/:id/lines/:number/keep", keep)
}

// Asking again gives the same line and its questions, until the volunteer has submitted it.
fn next_line(caller: SignedIn<Text>, request: Request, id: Str) -> Response {
  database.write(request, caller, (state, tx) => {
    typist = access.typist_for(state, tx, id)
    http.json_of(200, offer(edit state, typist, id, tx.now) else return http.empty(204))
  })
}

pub fn offer(edit state: State, typist: Typist, id: Str, now: Moment) -> Prompt? {
  // Each question is about a repair that matches the check value that the librarian entered.
  claim if succeeds and result is some(prompt) {
    LineNumber.of(prompt.number) is some(number)
      and state.saved_line((id, number)) is some(printed)
      and every question in prompt.questions { printed.matches(question.repair) }
  }

  // Nobody is sent away while a line that they haven't typed waits for a typist, and isn't held.
  claim if succeeds and result is none { has_nothing_for(old state, typist, id, now) }

  (key, line) = try line_to_offer(state, typist, id, now)
  if not line.is_held_by(typist.id) { state.drafts.remove(key) }
  state.lines.put(key, line.held_for(typist.id, now))

  printed = state.printed_line(key)
  draft = access.own_draft(state, typist, key) else return prompts.to_type(printed)
  ask_about(state.lines, printed, draft)
}

// It isn't given the whole State, so that the order of questions can't depend on anyone's reading.
fn ask_about(lines: Lines, printed: PrintedLine, draft: Draft) -> Prompt {
  prompts.mismatch(printed, draft, it => precedent(lines, it))
}

// The line that the typist already holds, or else the lowest that's open to them.
fn line_to_offer(state: State, typist: Typist, id: Str, now: Moment) -> (LineKey, Line)? {
  claim if result is some((key, line)) {
    key.0 == id and identical(state.lines.row(key), some(line))
  }

  claim if result is some((_, line)) { line.is_held_by(typist.id) or line.wants_typist() }
  claim if result is none { has_nothing_for(state, typist, id, now) }

  if state.lines.find(it => it.holder, (id, typist.id)) is some(held) { return held }
  for row in state.lines.all_with_key(it => it.waiting, id) {
    if row.value().is_open_to(typist.id, now) { return (row.key(), row.value()) }
  }

  none
}

spec fn has_nothing_for(state: State, typist: Typist, id: Str, now: Moment) -> Bool {
  every key: LineKey {
    if key.0 == id
        and state.lines.row(key) is some(line)
        and line.stage is :untyped | :needs_second {
      line.typists.has(typist.id) or (line.hold is some(hold) and now < hold.until)
    }
  }
}

data Typed is Json { text: LineText, unsure: Bool = false }

fn type_in(
  caller: SignedIn<Text>,
  request: Request,
  id: Str,
  number: LineNumber,
  typed: Typed,
) -> Response {
  claim before act_on_line(_, _, key, act) {
    key.0 == id and key.1 == number and act == :type_in(typed.text, typed.unsure)
  }

  act_on_line(caller, request, (id, number), :type_in(typed.text, typed.unsure))
}

// `on_page` has no default, so that a repair is never confirmed by leaving something out.
data Answer is Json { repair: LineText, on_page: Bool }

fn answer(
  caller: SignedIn<Text>,
  request: Request,
  id: Str,
  number: LineNumber,
  given: Answer,
) -> Response {
  // A repair is confirmed only if the request names it, and says that it's on the page.
  claim before act_on_line(_, _, key, act) {
    key.0 == id and key.1 == number and match act {
      :confirm(text) => given.on_page and text == given.repair
      :rule_out(text) => not given.on_page and text == given.repair
      :type_in(_, _) | :keep => false
    }
  }

  act: Act = if given.on_page { :confirm(given.repair) } else { :rule_out(given.repair) }
  act_on_line(caller, request, (id, number), act)
}

fn keep(caller: SignedIn<Text>, request: Request, id: Str, number: LineNumber) -> Response {
  claim before act_on_line(_, _, key, act) { key.0 == id and key.1 == number and act is :keep }

  act_on_line(caller, request, (id, number), :keep)
}

fn act_on_line(caller: SignedIn<Text>, request: Request, key: LineKey, act: Act) -> Response {
  claim before apply(_, _, applied_to, applied, _) { applied_to == key and applied == act }

  database.write(request, caller, (state, tx) => {
    typist = access.typist_for(state, tx, key.0)
    http.json_of(200, apply(edit state, typist, key, act, tx.now))
  })
}

pub fn apply(edit state: State, typist: Typist, key: LineKey, act: Act, now: Moment) -> Prompt {
  // What's saved is just what `advance` makes of this act and the typist's saved draft.
  claim if succeeds {
    (old state).saved_line(key) is some(printed)
      and reading.advance(printed, (old state).saved_draft(key, typist.id), act) returns progress
      and match progress {
        :asking(draft) => {
          state.saved_draft(key, typist.id) == draft
            and identical(state.readings, (old state).readings)
        }
        :finished(finished) => {
          state.saved_reading(key, typist.id) == finished and state.drafts.row(key) is none
        }
      }
  }

  // Nobody else's work is touched, and nor is the typist's on another line.
  claim state.drafts.differs_only_at((old state).drafts, key)
  claim state.readings.differs_only_at((old state).readings, reading_key(key, typist.id))

  // A new reading is judged just as it was submitted, whatever the line's check values have been.
  claim identical(state.rechecks, (old state).rechecks)
  claim if succeeds
      and (old state).is_valid()
      and not identical(state.readings, (old state).readings) {
    state.saved_recheck(key, typist.id) is none
  }

  // So a saved text is the one in the request, or else the draft's as it was.
  claim if succeeds {
    saved = state.saved_draft(key, typist.id)?.text else state.saved_reading(key, typist.id)?.text
    saved is some(text) and match act {
      :type_in(sent, _) | :confirm(sent) => text == sent
      :rule_out(_) | :keep => text == (old state).saved_draft(key, typist.id)?.text
    }
  }

  claim if succeeds and (old state).is_valid() { state.is_valid() }

  // Whoever holds a line can type it.
  claim if act is :type_in(_, _)
      and (old state).saved_line(key) is not none
      and (old state).lines.row(key)?.hold?.typist == typist.id {
    succeeds
  }

  // Each question is about a repair that matches the check value that the librarian entered.
  claim if succeeds {
    (old state).saved_line(key) is some(printed)
      and every question in result.questions { printed.matches(question.repair) }
  }

  line = error.found(state.lines.get(key))
  if not line.is_held_by(typist.id) {
    fail error.conflict("this isn't the line that you were asked for", code: "not_your_line")
  }

  printed = state.printed_line(key)
  progress = reading.advance(printed, access.own_draft(state, typist, key), act) catch refusal {
    fail match refusal {
      :nothing_typed => error.conflict("type the line first", code: "nothing_typed")
      :not_offered => error.conflict("that isn't a repair of what you typed", code: "not_offered")
    }
  }

  match progress {
    :asking(draft) => {
      state.drafts.put(key, Private(typist.id, draft))
      state.lines.put(key, line.held_for(typist.id, now))
      ask_about(state.lines, printed, draft)
    }
    :finished(finished) => {
      submit(edit state, typist, key, line, finished)
      prompts.submitted(printed, finished.text)
    }
  }
}

fn submit(edit state: State, typist: Typist, key: LineKey, line: Line, finished: Reading) {
  proved require identical(state.lines.row(key), some(line)) and line.is_held_by(typist.id)
  claim if (old state).saved_line(key) is not none { succeeds }
  claim state.saved_reading(key, typist.id) == finished
  claim if succeeds {
    state.lines.row(key)?.typists == line.typists + [typist.id]
      and not line.typists.has(typist.id)
      and line.typists.size < 2
  }

  claim if succeeds {
    state.lines.row(key) is some(judged)
      and state.saved_line(key) is some(printed)
      and fits_readings(
        judged,
        printed,
        state.nth_reading(key, judged.typists, 0),
        state.nth_reading(key, judged.typists, 1),
      )
  }

  // A line that waits for a second typist says who its first was, and nothing of what they typed.
  claim if succeeds and state.lines.row(key) is some(judged) and judged.stage is :needs_second {
    judged == Line {
      check: line.check,
      stage: :needs_second,
      typists: [typist.id],
      is_queried: line.is_queried,
    }
  }

  claim if succeeds { state.is_valid_at(key) }
  claim if succeeds and (old state).is_valid() { state.is_valid() }

  state.drafts.remove(key)
  state.readings.insert(reading_key(key, typist.id), Private(typist.id, finished))
  judged = access.judged_line(state, typist, key, line.submitted_by(typist.id))
  state.lines.put(key, judged)
  prove every other: LineKey {
    other == key or state.is_valid_at(other) == (old state).is_valid_at(other)
  }
}
