// Compares the server with a plain model of one line, which is written from the librarian's rules
// and shares no code with it. The model keeps no stage, so a withdrawn ruling can't leave a trace.
import server/scenarios
import ./club { Listing, Typist }

// The check values that the librarian gives, under a plain sum. The line starts with the first.
table Check  | value: Int {
  of_six     | 203
  of_nine    | 206
  of_neither | 300
}

// While its text matches, `repaired` is typed as X=5, and then confirmed. `rivaled` comes after
// PE5, which PF5 and PE6 would both repair, and then X=. Only `unsure` is unsure.
table Attempt | text: Str | check: Check {
  right       | "X=6"     | :of_six
  repaired    | "X=6"     | :of_six
  rivaled     | "X=6"     | :of_six
  spaced      | "X = 6"   | :of_six
  unsure      | "X =6"    | :of_six
  swapped     | "6=X"     | :of_six
  wrong       | "X=9"     | :of_nine
}

type Step =
  | submit(Attempt)
  | query
  | query_all
  | rule(Attempt)
  | withdraw
  | amend(Check)
  | enter
  | remove_and_enter
  | reset_passwords

type Steps = List<Step> where it.size <= 12

data Model {
  check: Check = :of_six,
  readings: List<Attempt> = [],
  ruling: Attempt? = none,
  is_queried: Bool = false,
  is_listing_queried: Bool = false,
}

fn Model.matches(self, attempt: Attempt) -> Bool { attempt.check == @check }

fn Model.agrees(self) -> Bool {
  @readings is [first, second] and first.text.replace(" ", "") == second.text.replace(" ", "")
}

fn Model.used(self) -> Attempt? {
  sure = if @agrees() { @readings.first_where(it => it is not :unsure) } else { none }
  @ruling else sure else @readings.first_where(it => @matches(it)) else @readings.first()
}

fn Model.doubts(self) -> List<Text> {
  used = @used() else return ["not_typed"]
  if @ruling is not none {
    return if @matches(used) { [] } else { ["misprint"] }
  }

  var doubts = List<Text>()
  if used is :unsure { doubts.push("unsure") }
  if not @matches(used) { doubts.push("mismatch") }
  if used is :rivaled and @matches(used) and not @agrees() { doubts.push("rival_repairs") }
  if @is_queried and not @agrees() { doubts.push("queried") }
  if @readings.size == 2 and not @agrees() { doubts.push("disagreement") }
  doubts
}

fn Model.stage(self) -> Str {
  if @ruling is not none { return "ruled" }
  if @doubts().is_empty() { return "settled" }
  ["untyped", "needs_second", "in_doubt"][@readings.size]
}

fn Model.ranks_repair(self) -> Bool {
  @readings.has(:repaired) and (@stage() == "settled" or @ruling?.text == "X=6")
}

const names: List<Text> = ["ann", "bob", "cy"]

fn take_step(edit model: Model, maze: Listing, edit typists: [Typist], step: Step) {
  is_awaited = model.stage() is "untyped" | "needs_second"
  match step {
    :submit(attempt) => {
      typist = typists[model.readings.size]
      expect typist.next().status() == if is_awaited { 200 } else { 204 }
      if not is_awaited { return }
      made: Attempt = if attempt is :repaired | :rivaled and not model.matches(attempt) {
        :right
      } else {
        attempt
      }

      if made is :repaired { _ = typist.type_next("X=5") }
      if made is :rivaled {
        for text in ["PE5", "X="] { _ = typist.type_next(text) }
      }

      typist.submit_next(made.text, unsure: made is :unsure)
      model.readings.push(made)
    }
    :query => {
      expect maze.query(10).status() == 204
      model.is_queried = true
    }
    :query_all => {
      expect maze.query_all().status() == 204
      model = Model { ..model, is_queried: true, is_listing_queried: true }
    }
    :rule(attempt) => {
      reply = maze.rule(10, attempt.text, if model.matches(attempt) { none } else { "torn" })
      expect reply.status() == if is_awaited { 409 } else { 204 }
      if not is_awaited { model.ruling = attempt }
    }
    :withdraw => {
      expect maze.withdraw(10).status() == if model.ruling is none { 404 } else { 204 }
      model.ruling = none
    }
    :amend(check) => {
      expect maze.amend(10, check.value).status() == if model.ruling is none { 204 } else { 409 }
      if model.ruling is none { model.check = check }
    }
    :enter | :remove_and_enter => {
      if step is :remove_and_enter {
        _ = maze.remove_line(10)
        model.is_queried = model.is_listing_queried
      }

      _ = maze.enter_line(10, 203)
      model = Model { ..model, check: :of_six, readings: [], ruling: none }
    }
    :reset_passwords => for at, name in names {
      id = club.member_id(maze.librarian, name)
      expect club.reset_password(maze.librarian, id, "{name} password").status() == 204
      typists[at].client = club.log_in(name)
    }
  }
}

// `onlooker` has a draft in another listing, whose first question shows whether the repair ranks.
fn compare(model: Model, maze: Listing, onlooker: Typist) {
  listed = maze.readings("stage={model.stage()}")
  expect listed.json_at("lines.0.doubts") == "[{model.doubts().map(it => "\"{it}\"").join(",")}]"
  expect listed.int_at("lines.0.check") == model.check.value and maze.count(model.stage()) == 1
  expect listed.int_at("lines.0.readings.size") == model.readings.size
  for at, attempt in model.readings {
    expect listed.text_at("lines.0.readings.{at}.text") == attempt.text
    expect listed.json_at("lines.0.readings.{at}.matches") == "{model.matches(attempt)}"
  }

  text = maze.text()
  expect text.starts_with("?? 10: ") == not model.doubts().is_empty()
  if model.used() is some(used) { expect text.ends_with("10 {used.text}\n") }
  expect onlooker.next().text_at("questions.0.repair")
    == if model.ranks_repair() { "E=6" } else { "F=5" }
}

fn play(steps: [Step]) {
  club.with_ann_and_bob([(10, "X=6")], (maze, ann, bob) => {
    var typists = [ann, bob, maze.typist("cy")]
    other_path = club.enter(maze.librarian, [(20, "E=6")], club.plain_sum).path
    _ = Typist { ..ann, path: other_path }.type_next("E=5")

    var model = Model {}
    for step in steps {
      take_step(edit model, maze, edit typists, step)
      compare(model, maze, onlooker: Typist { ..typists[0], path: other_path })

      // Nobody is asked for a line that they've typed.
      for typist in typists[..model.readings.size] { expect typist.next().status() == 204 }
    }
  })
}

test "a line follows the model, whatever is typed, queried, ruled and amended" (steps: Steps)
    with scenarios {
  set_time_limit(2m)
  play(steps)
}

// Generated steps seldom get this far.
test "a line follows the model as any two readings are ruled on, and the rulings withdrawn"
    with scenarios {
  set_time_limit(2m)
  (first, second) = (each(Attempt.all), each(Attempt.all))
  rulings = Attempt.all.map(it => Step.rule(it)) + [:withdraw]
  play(
    [Step.submit(first)] + rulings + [:rule(:right), :query, :withdraw, :submit(second)] + rulings
  )
}

test "a line follows the model as its check value is amended, around any two readings"
    with scenarios {
  set_time_limit(2m)
  (first, second) = (each(Attempt.all), each(Attempt.all))
  amendments = Check.all.map(it => Step.amend(it)) + [:amend(each(Check.of_six, Check.of_nine))]
  ruling: List<Step> = [:rule(:right), :amend(:of_neither), :withdraw]
  play(
    [Step.submit(first)]
      + amendments
      + [:submit(second)]
      + ruling
      + amendments
      + [:query]
      + amendments
  )
}

test "a line follows the model when passwords are reset at each of its stages" with scenarios {
  (first, second) = (each(Attempt.all), each(Attempt.right, Attempt.wrong))
  steps: List<Step> = [:submit(first), :query, :submit(second), :rule(:right), :withdraw]
  play(steps.flat_map(step => [step, Step.reset_passwords]))
}
