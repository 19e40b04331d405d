// The routes by which the club receives a listing's text, with its doubts marked.
import json { Json }
import server/http { Request, Response, SignedIn }
import server/verbs { Verbs }
import ./access
import ./line_text { LineNumber }
import ./paging { Wanted }
import ./state { database }
import ./verdict { Doubt, Verdict }

pub fn add_routes(edit router: http.Router<Text>) {
  router.read("GET /listings/:id/text", whole_text)
  router.read("GET /listings/:id/lines", list_lines)
}

fn whole_text(caller: SignedIn<Text>, request: Request, id: Str) -> Response {
  text = database.read(request, state => {
    recipient = access.recipient_for(state, caller, id)
    var text = ""
    for (_, number) in state.lines.all().under(id).keys() {
      text.add(marked(number, access.verdict_on(state, recipient, number)))
    }

    text
  })

  http.text(200, text)
}

// A doubt is marked on a line of its own, above the line that it's about. So a mark can't run into
// a string that was left open, and nothing that's typed can pass for one.
fn marked(number: LineNumber, verdict: Verdict) -> Text {
  claim if not verdict.doubts.is_empty() { result.starts_with("?? ") }
  claim every doubt in verdict.doubts { result.contains(mark(number, doubt.explanation)) }
  claim if verdict.text is some(text) { result.ends_with(program_line(number, text)) }

  var marks = ""
  for doubt in verdict.doubts { marks.add(mark(number, doubt.explanation)) }
  if verdict.other_text is some(other) { marks.add(mark(number, "the other reading is: {other}")) }
  if verdict.text is some(text) { marks + program_line(number, text) } else { marks }
}

fn mark(number: LineNumber, words: Str) -> Text { "?? {number}: {words}\n" }

fn program_line(number: LineNumber, text: Str) -> Text { "{number} {text}\n" }

data LineReply { number: Int, check: Int, text: Text?, other_text: Text?, doubts: List<Doubt> }
data LinePage is Json { lines: List<LineReply>, next: Text? }

fn list_lines(caller: SignedIn<Text>, request: Request, id: Str, wanted: Wanted) -> LinePage {
  database.read(request, state => {
    recipient = access.recipient_for(state, caller, id)
    page = state.lines.all().under(id).page(wanted.from, wanted.limit, ((_, number), line) => {
      Verdict { text, other_text, doubts } = access.verdict_on(state, recipient, number)
      LineReply { number, check: line.check, text, other_text, doubts }
    })

    LinePage { lines: page.items, next: page.next }
  })
}
