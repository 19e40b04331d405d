// Who may type, and who may see what was typed. Nothing else can look inside a draft or a reading.
import error
import server/private_rows
import server/saved_state { Tx }
import ./reading { Draft, Reading }
import ./recipe { PrintedLine }
import ./repairs { Mistake }
import ./state { librarian_role, LineKey, State }
import ./verdict { Verdict }

// The volunteer that a change is made for.
pub check Typist { pub readonly id: Text }

// The librarian can see every reading, so could never be a second typist who hasn't.
pub fn typist_for(tx: Tx) -> Typist {
  claim if succeeds { result.id == tx.user_id and tx.role < librarian_role }

  if tx.role >= librarian_role {
    fail error.forbidden("a librarian can't type", code: "not_a_volunteer")
  }

  Typist { id: tx.user_id }
}

pub fn own_draft(state: State, typist: Typist, key: LineKey) -> Draft? {
  claim if result is not none { state.drafts.row(key)?.owner == typist.id }

  stored = try state.drafts.get(key)
  stored.read(private_rows.read_as(typist.id))
}

// Returns the corrections that these typists made, if their readings settle the line, and none if
// it's still in doubt. That's all that a typist's request learns of another's reading, and only
// once their own is in.
pub fn settlement(state: State, typist: Typist, key: LineKey, typists: [Text]) -> List<Mistake>? {
  proved require state.readings.row((key.0, key.1, typist.id)) is not none

  readings = typists.map(it => any_reading(state, key, it))
  if not judge(state.printed_line(key), readings).doubts.is_empty() { return none }
  readings.filter_map(it => it.correction?.mistake)
}

fn judge(line: PrintedLine, readings: [Reading]) -> Verdict {
  verdict.verdict(line, readings.get(0), readings.get(1))
}

fn any_reading(state: State, key: LineKey, typist: Str) -> Reading {
  stored = state.readings.get((key.0, key.1, typist)) else panic("a line's typist has no reading")
  stored.read(private_rows.read_as(typist)) else panic("a reading isn't its typist's")
}
