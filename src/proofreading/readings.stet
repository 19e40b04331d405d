// The librarian's list of a listing's lines, with their readings.
part of proofreading

data Filter is http.Query { stage: Stage? }

data ReadingReply { text: LineText, unsure: Bool, matches: Bool }

data LineReply {
  number: LineNumber,
  check: Int,
  stage: Stage,
  doubts: List<Doubt>,
  ruling: RulingBody?,
  readings: List<ReadingReply>,
  differs_at: Int?,
}

data LinePage is Json { lines: List<LineReply>, next: Text? }

fn list_readings(
  librarian: Staff<Text>,
  request: Request,
  id: Str,
  wanted: Wanted,
  filter: Filter,
) -> LinePage {
  database.read(request, state => {
    proofreader = access.proofreader_for(state, librarian, id)
    page = match filter.stage {
      some(stage) => state.lines
        .all_with_key(it => it.stage, (id, stage.name))
        .page(wanted.from, wanted.limit, (key, line) => line_reply(state, proofreader, key.1, line))
      none => state.lines.all()
        .under(id)
        .page(wanted.from, wanted.limit, (key, line) => line_reply(state, proofreader, key.1, line))
    }

    LinePage { lines: page.items, next: page.next }
  })
}

fn line_reply(state: State, proofreader: Recipient, number: LineNumber, line: Line) -> LineReply {
  printed = state.printed_line((proofreader.listing, number))
  readings = access.readings_of(state, proofreader, number)
  LineReply {
    number,
    check: line.check,
    stage: line.stage,
    doubts: access.verdict_on(state, proofreader, number).doubts,
    ruling: access.ruling_on(state, proofreader, number)
      .map(it => RulingBody { text: it.text, misprint: it.misprint }),
    readings: readings.map(it => ReadingReply {
      text: it.text,
      unsure: it.is_unsure,
      matches: printed.matches(it.text),
    }),
    differs_at: if readings is [first, second] {
      differs_at(printed.recipe, first.text, second.text)
    } else {
      none
    },
  }
}
