// Scenes on earlier_data/, which the build at 4851344 saved, less its padding. It has:
// - Two listings in which Ann typed DATA NEWYORK and was unsure, and Bob typed DATA NEW YORK and
//   was sure. One is released.
// - One with POKE 53280,0 on each line. Ann first tried POKE 53230,0, which has two repairs. She
//   then submitted POKE 58230,0 for line 10 and POKE58230,0 for line 20, and still has line 30's
//   draft.
import server/scenarios { kill, start }
import ./club { Listing, Typist }
import ./main

with scenarios

const saved = embed "earlier_data/"

const released_path = "/listings/06649fa5cf497817bdb5dd978d3e05c0"
const unreleased_path = "/listings/06649fa5cf591814b204fef75705e8b5"
const repaired_path = "/listings/06649fa5cf64d071131f8e132b318cc6"

// A scene can't check a real password's hash, so this adds a librarian of its own.
fn with_earlier_listing(path: Str, scene: fn(Listing)) {
  names = saved.map(((name, _)) => "data/{name}")
  scenarios.run(
    main.main,
    settings: ["LIBRARIAN_NAME=successor", "LIBRARIAN_PASSWORD=successor password"],
    files: List.filled_by(saved.size, at => (names[at][..], saved[at].1[..])),
    () => scene(Listing { librarian: club.log_in("successor"), path }),
  )
}

fn gives(listing: Listing, text: Str) -> Bool {
  listing.text() == "10 {text}\n" and listing.lines().text_at("lines.0.text") == text
}

test "only a listing that an earlier version released keeps the unsure typist's spacing" {
  (path, text) = each((released_path, "DATA NEWYORK"), (unreleased_path, "DATA NEW YORK"))
  with_earlier_listing(path, listing => {
    expect gives(listing, text)
    expect listing.release().status() == 200 and gives(listing, text)
    kill()
    start([])
    expect gives(listing, text)
  })
}

test "earlier readings keep their doubts, and an earlier draft's rival repairs count" {
  rivals = "more than one repair matched the check value"
  with_earlier_listing(repaired_path, listing => {
    _ = club.reset_password(
      listing.librarian,
      club.member_id(listing.librarian, "ann"),
      "ann password",
    )
    ann = Typist { client: club.log_in("ann"), path: listing.path }
    for text in ["POKE 58230", "POKE 58230,0"] { _ = ann.type_next(text) }
    expect listing.text()
      == "?? 10: {rivals}\n10 POKE 58230,0\n20 POKE58230,0\n?? 30: {rivals}\n30 POKE 58230,0\n"
  })
}
