// Checks the built server, for what a simulation can't show: real sockets and files, and speed.
import exec
import json { Json }
import settings
import web

data Login is Json { name: Text, password: Text }
data Session is Json { token: Text }

// Starts the server, and waits until it says that it's ready.
fn start() -> exec.Child {
  program = settings.program("PROGRAM") else panic("PROGRAM isn't set")
  options = exec.Start {
    output: :pipe,
    error: :inherit,
    env: [
      exec.Variable { name: "LIBRARIAN_NAME", value: "librarian" },
      exec.Variable { name: "LIBRARIAN_PASSWORD", value: "librarian password" },
    ],
    overrides: exec.any_environment(),
  }

  :started(server) = exec.start(program, options) else panic("the server didn't start")
  if Exec.stream(server, :output)?.next() is none { panic("the server didn't start") }
  server
}

fn log_in(name: Str) -> web.Client {
  url = settings.url("URL") else panic("URL isn't set")
  var client = web.Client { site: web.site(url) }
  login = Login { name, password: "{name} password" }
  token = client.post_json<Session>("/login", json.encode(login)).token
  client.auth = web.bearer_from_secret(copy token, url)
  client
}

fn check(holds: Bool, problem: Literal) {
  if not holds { panic(problem) }
}

data Recipe { weights: List<Int>, modulus: Int, codes: List<(Text, Int)> }
data Line { number: Int, check: Int }
data NewListing is Json { title: Text, recipe: Recipe, lines: List<Line> }
data Listing is Json { id: Text }
data Typed is Json { text: Text }
data Answer is Json { repair: Text, on_page: Bool }
data Question { repair: Text }
data Prompt is Json { number: Int, status: Text, questions: List<Question>, more_questions: Int }
data Ruling is Json { text: Text, misprint: Text }
data NewCheck is Json { check: Int }
data Proofread { number: Int, ruling: Ruling? }
data Readings is Json { lines: List<Proofread> }

const most_lines = 10_000
const first_number = 999_990_000

// The most lines, under the largest recipe. Its check value is only odd or even, so about half of
// all repairs match it.
fn largest_listing() -> NewListing {
  codes =
    List.filled_by(256, i => ("{Char.of(u32(0x400 + i)) else panic("not a character")}", Int(i)))
  NewListing {
    title: "The longest listing",
    recipe: Recipe { weights: List.filled(256, 65_535), modulus: 2, codes },
    lines: List.filled_by(most_lines, i => Line { number: first_number + i, check: 1 }),
  }
}

// Types the longest line that has room for every kind of repair, and returns the one it confirmed.
fn type_longest_line(typist: web.Client, path: Url) -> Text {
  number = typist.post_json<Prompt>("{path}/next", "\{}").number
  typed = Typed { text: "08".repeat(249) + "0" }
  prompt = typist.post_json<Prompt>("{path}/lines/{number}/text", json.encode(typed))
  check(prompt.more_questions > 500, "the line has too few repairs to be a hard one")

  answer = Answer { repair: prompt.questions[0].repair, on_page: true }
  answered = typist.post_json<Prompt>("{path}/lines/{number}/answer", json.encode(answer))
  check(answered.status == "submitted", "the repair wasn't taken")
  answer.repair
}

// Queries every line, and makes the longest ruling on the first, which it then withdraws.
fn proofread(librarian: web.Client, path: Url) {
  _ = librarian.post("{path}/query", :empty)
  ruling = Ruling { text: "😀".repeat(500), misprint: "😀".repeat(200) }
  ruling_path: Url = "{path}/lines/{first_number}/ruling"
  _ = librarian.request(ruling_path, web.Request {
    method: "PUT",
    body: :json(json.encode(ruling)),
  })

  listed = librarian.get_json<Readings>("{path}/readings?limit=500").lines
  check(listed.size == 500 and listed[0].ruling == ruling, "the ruling isn't listed")
  _ = librarian.request(ruling_path, web.Request { method: "DELETE" })
}

// Amends the first line's check value, which its readings then don't match, and puts it back.
fn amend_and_put_back(librarian: web.Client, path: Url) {
  for value in [0, 1] {
    _ = librarian.request("{path}/lines/{first_number}/check", web.Request {
      method: "PUT",
      body: :json(json.encode(NewCheck { check: value })),
    })

    text = librarian.get("{path}/text").body.utf8_lossy()
    check(text.starts_with("?? ") == (value == 0), "the marks don't follow the check value")
  }
}

fn main() {
  var server = start()
  librarian = log_in("librarian")
  for name in ["ann", "bob"] {
    _ = librarian.post("/members", :json(json.encode(Login { name, password: "{name} password" })))
  }

  id = librarian.post_json<Listing>("/listings", json.encode(largest_listing())).id
  text = type_longest_line(log_in("ann"), "/listings/{id}")

  // The first reading is really on the disk, so the second one settles the line.
  _ = exec.stop(server, :kill, 0s)
  server = start()
  check(
    type_longest_line(log_in("bob"), "/listings/{id}") == text,
    "the typists were asked differently",
  )

  amend_and_put_back(librarian, "/listings/{id}")
  proofread(librarian, "/listings/{id}")
  received = librarian.get("/listings/{id}/text").body.utf8_lossy()
  check(received.starts_with("{first_number} {text}\n"), "the line isn't settled")
  check(received.count("nobody has typed this line") == most_lines - 1, "a doubt isn't marked")

  _ = librarian.request("/listings/{id}", web.Request { method: "DELETE" })
  check(exec.stop(server, :term, 10s) is :exited(0), "the server didn't stop cleanly")
}
