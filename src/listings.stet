// The routes by which the librarian enters and looks after listings.
import json { Json }
import server/http { Created, Request, Response, Staff }
import server/verbs { Verbs }
import ./line_text { LineNumber, LineText }
import ./recipe { Recipe }
import ./state { database, Listing, Title }

pub fn add_routes(edit router: http.Router<Text>) {
  router.write("POST /listings", create)
  router.write("POST /check-value", try_recipe)
}

data NewListing is Json { title: Title }
data ListingReply is Json { id: Text, title: Text }

fn create(librarian: Staff<Text>, request: Request, new: NewListing) -> Response {
  database.write(request, librarian, (state, tx) => {
    id = tx.new_id()
    state.listings.insert(id, Listing { title: new.title })
    Created(ListingReply { id, title: new.title }).respond()
  })
}

data Sample is Json { recipe: Recipe, number: LineNumber, text: LineText }
data SampleReply is Json { check: Int }

// Lets the librarian try a recipe on a clear line, before volunteers rely on it.
fn try_recipe(_: Staff<Text>, sample: Sample) -> SampleReply {
  SampleReply { check: sample.recipe.check_value(sample.number, sample.text) }
}
