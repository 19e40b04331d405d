// Who may type.
import error
import server/saved_state { Tx }
import ./state { librarian_role }

// The volunteer that a change is made for.
pub check Typist { pub readonly id: Text }

// The librarian can see every reading, so could never be a second typist who hasn't.
pub fn typist_for(tx: Tx) -> Typist {
  claim if succeeds { result.id == tx.user_id and tx.role < librarian_role }

  if tx.role >= librarian_role {
    fail error.forbidden("a librarian can't type", code: "not_a_volunteer")
  }

  Typist { id: tx.user_id }
}
