// The routes by which the club receives a listing's text, with its doubts marked.
import json { Json }
import server/http { Request, Response, SignedIn }
import server/verbs { Verbs }
import ./access { Recipient }
import ./line_text { LineNumber, LineText }
import ./paging { Wanted }
import ./ruling { Reason }
import ./state { database, LineKey, State }
import ./verdict { Doubt, Verdict }

pub fn add_routes(edit router: http.Router<Text>) {
  router.read("GET /listings/:id/text", whole_text)
  router.read("GET /listings/:id/lines", list_lines)
}

fn whole_text(caller: SignedIn<Text>, request: Request, id: Str) -> Response {
  claim before http.text(_, body) {
    any listing_text(_, recipient) returned text { recipient.listing == id and text == body }
  }

  database.read(request, state => {
    http.text(200, listing_text(state, access.recipient_for(state, caller, id)))
  })
}

fn listing_text(state: State, recipient: Recipient) -> Text {
  // It has every line of the listing, once and in order, with all of its marks, and nothing else.
  claim if succeeds {
    result == line_numbers(state, recipient.listing)
      .flat_map(number => saved_entry(state, (recipient.listing, number)))
  }

  var text = ""
  numbers = line_numbers(state, recipient.listing)
  for number in numbers {
    text.add(marked(number, access.verdict_on(state, recipient, number)))
  }

  text
}

fn line_numbers(state: State, id: Str) -> List<LineNumber> {
  claim every number: LineNumber {
    result.has(number) == (state.lines.row((id, number)) is not none)
  }

  claim every at in 1..result.size { result[at - 1] < result[at] }

  state.lines.all().under(id).keys().map(key => key.1)
}

spec fn saved_entry(state: State, key: LineKey) -> [u8] {
  verdict = access.saved_verdict(state, key) else return []
  entry(key.1, verdict)
}

// A line's part of the text. It shares no helper with `marked`.
spec fn entry(number: Int, verdict: Verdict) -> [u8] {
  verdict.doubts.flat_map(doubt => mark_of(number, doubt, verdict.misprint))
    + (if verdict.other_text is some(other) {
      "?? {number}: the other reading is: {other}\n".bytes
    } else {
      []
    })
    + (if verdict.text is some(text) { "{number} {text}\n".bytes } else { [] })
}

spec fn mark_of(number: Int, doubt: Doubt, misprint: Str?) -> [u8] {
  if doubt is :misprint and misprint is some(reason) {
    "?? {number}: {doubt.explanation}: {reason}\n".bytes
  } else {
    "?? {number}: {doubt.explanation}\n".bytes
  }
}

// A doubt is marked on a line of its own, above the line that it's about. So a mark can't run into
// a string that was left open, and nothing that's typed can pass for one.
fn marked(number: LineNumber, verdict: Verdict) -> Text {
  claim if not verdict.doubts.is_empty() { result.starts_with("?? ") }
  claim every doubt in verdict.doubts {
    result.contains(doubt_mark(number, doubt, verdict.misprint))
  }

  claim if verdict.text is some(text) { result.ends_with(program_line(number, text)) }
  claim result == entry(number, verdict)

  var marks = ""
  for doubt in verdict.doubts { marks.add(doubt_mark(number, doubt, verdict.misprint)) }
  if verdict.other_text is some(other) { marks.add(mark(number, "the other reading is: {other}")) }
  if verdict.text is some(text) { marks + program_line(number, text) } else { marks }
}

fn doubt_mark(number: LineNumber, doubt: Doubt, misprint: Reason?) -> Text {
  claim result == mark_of(number, doubt, misprint) and result.starts_with("?? ")

  if doubt is :misprint and misprint is some(reason) {
    mark(number, "{doubt.explanation}: {reason}")
  } else {
    mark(number, doubt.explanation)
  }
}

fn mark(number: LineNumber, words: Str) -> Text { "?? {number}: {words}\n" }

fn program_line(number: LineNumber, text: Str) -> Text { "{number} {text}\n" }

data LineReply {
  number: LineNumber,
  check: Int,
  text: LineText?,
  other_text: LineText?,
  doubts: List<Doubt>,
  ruled: Bool?,  // It's true, or else left out.
  misprint: Reason?,
}

data LinePage is Json { lines: List<LineReply>, next: Text? }

fn list_lines(caller: SignedIn<Text>, request: Request, id: Str, wanted: Wanted) -> LinePage {
  database.read(request, state => {
    recipient = access.recipient_for(state, caller, id)
    page = state.lines.all().under(id).page(wanted.from, wanted.limit, ((_, number), line) => {
      line_reply(state, recipient, number, line.check)
    })

    LinePage { lines: page.items, next: page.next }
  })
}

fn line_reply(state: State, recipient: Recipient, number: LineNumber, check: Int) -> LineReply {
  // It has the line's whole verdict. That the pages have every line is only tested.
  claim if succeeds {
    access.saved_verdict(state, (recipient.listing, result.number)) == Verdict {
      text: result.text,
      other_text: result.other_text,
      doubts: result.doubts,
      is_ruled: result.ruled == true,
      misprint: result.misprint,
    }
  }

  Verdict { text, other_text, doubts, is_ruled, misprint } =
    access.verdict_on(state, recipient, number)
  LineReply {
    number,
    check,
    text,
    other_text,
    doubts,
    ruled: if is_ruled { true } else { none },
    misprint,
  }
}
