// The stored data, and the rules that every change to it has to pass.
import server/saved_state { Tx }
import server/store
import ./line_text { LineNumber }
import ./lines { Line }
import ./recipe { Recipe }

// Volunteers have role 0.
pub const librarian_role = 1

pub type Title = Text where 1 <= it.char_count() <= 200

pub data Listing { title: Title, recipe: Recipe }

// A listing's id and a line's number.
pub type LineKey = (Text, LineNumber)

pub data LineIndexes {
  waiting: store.Index<Text>,         // by listing
  holder: store.Index<(Text, Text)>,  // by listing and typist
  stage: store.Index<(Text, Text)>,   // by listing and the stage's name
}

pub LineIndexes is store.Indexes<LineKey, Line> {
  fn add_keys(edit self, key: LineKey, line: Line) {
    (listing, _) = key
    if line.wants_typist() { @waiting.add(listing) }
    if line.hold is some(hold) { @holder.add_unique((listing, hold.typist)) }
    @stage.add((listing, line.stage.name))
  }
}

pub type State {
  pub listings: store.Table<Text, Listing> = store.Table(),
  pub lines: store.Table<LineKey, Line, store.InMemory, LineIndexes> = store.Table(),
}

pub State is store.Tables

pub const database = saved_state.Database<State>.new()

pub State is saved_state.Stored {
  keeps_members = true

  fn rules(before: State, after: State, edit tx: Tx) {
    State { listings, lines } = after  // A new table won't compile until it's listed here.
    by_librarian = tx.role >= librarian_role

    only_librarian = listings.all_changes(before.listings, (_, _, _) => by_librarian)
    tx.guard_rule("only the librarian changes a listing", only_librarian)

    same_checks =
      lines.all_changes(before.lines, (_, was, now) => by_librarian or was?.check == now?.check)
    tx.guard_rule("only the librarian enters lines and their check values", same_checks)
  }
}
