// Accounts. Nobody joins by themselves, or a first typist could come back as their own second.
import error
import json { Json }
import server/account
import server/http { Anyone, NoLimit, Request, Response, SignedIn, Staff }
import server/members
import server/verbs { Verbs }
import ./paging { Wanted }
import ./state { database }

pub fn add_routes(edit router: http.Router<Text>) {
  router.write("POST /logout", log_out)
  router.read("GET /members", list_members)
  router.write("DELETE /members/:id", dismiss)

  // Hashing a password needs a longer time limit.
  router.with(members.slow, group => {
    group.write("POST /login", log_in)
    group.write("POST /password", change_password)
    group.write("POST /members", add_volunteer)
    group.write("PUT /members/:id/password", reset_password)
  })
}

// server/members limits the rate of logins itself.
fn log_in(_: Anyone<NoLimit>, request: Request) -> Response {
  members.log_in_by_name(request, database)
}

fn log_out(caller: SignedIn<Text>, request: Request) -> Response {
  members.log_out(request, caller, database)
}

data PasswordChange is Json { password: account.Password, new_password: account.Password }

fn change_password(caller: SignedIn<Text>, request: Request, change: PasswordChange) -> Response {
  members.new_password(
    request,
    caller,
    change.password,
    change.new_password,
    database,
    (_, member) => { member.to_response() },
  )
}

data NewVolunteer is Json { name: Text, password: Text }

fn add_volunteer(librarian: Staff<Text>, request: Request, new: NewVolunteer) -> Response {
  hash = members.hash_password(new.password, database)
  database.write(request, librarian, (_, tx) => {
    members.add_account(edit tx, new.name, hash, database).to_member().to_response(201)
  })
}

data NewPassword is Json { password: Text }

// The volunteer keeps their id, so they're still the typist of all that they've typed.
fn reset_password(librarian: Staff<Text>, request: Request, id: Str, new: NewPassword) -> Response {
  hash = members.hash_password(new.password, database)
  database.write(request, librarian, (_, tx) => {
    if error.found(tx.members.get(id)).disabled {
      fail error.conflict("this volunteer has been dismissed", code: "dismissed")
    }

    members.set_password(edit tx, id, hash, members.as_staff(librarian), database)
    http.empty(204)
  })
}

data MemberReply { id: Text, name: Text, role: Int, disabled: Bool }
data MemberPage is Json { members: List<MemberReply>, next: Text? }

fn list_members(_: Staff<Text>, wanted: Wanted) -> MemberPage {
  page = database.members().list(wanted.from, wanted.limit)
  replies = page.items.map(it => MemberReply {
    id: it.id,
    name: it.name,
    role: it.role,
    disabled: it.disabled,
  })

  MemberPage { members: replies, next: page.next }
}

// The account is disabled and not removed, so what the volunteer typed stays theirs.
fn dismiss(librarian: Staff<Text>, request: Request, id: Str) -> Response {
  database.write(request, librarian, (_, tx) => {
    members.disable(edit tx, id, members.as_staff(librarian), database)
    http.empty(204)
  })
}
