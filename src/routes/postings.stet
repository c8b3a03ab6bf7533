// Where and when a veteran served.
import error
import uuid
import server/http { Request, Response }
import server/verbs { Verbs }
import /src/catalog { Catalog, unlisted }
import /src/months { month_of }
import /src/profile { Posting, PostingId }
import ./own { Veteran }
import ./replies { Items, WithId, with_id }

pub fn add_routes(edit router: http.Router<Text>) {
  router.read("GET /me/postings", list)

  // allow(mass-assignment): the veteran sets every field.
  router.write("POST /me/postings", add)

  // allow(mass-assignment): the veteran sets every field.
  router.write("PUT /me/postings/:posting", correct)
  router.write("DELETE /me/postings/:posting", remove)
}

fn list(caller: Veteran, request: Request) -> Items<WithId<PostingId, Posting>> {
  own.read(caller, request, (_, profile, _) => {
    Items { items: profile.postings.map((id, posting) => with_id(id, posting)) }
  })
}

fn add(caller: Veteran, request: Request, sent: Posting) -> Response {
  id = PostingId("{uuid.v4(Random.bytes(16))}")
  own.write(caller, request, (catalog, profile, today) => {
    check_specialty(catalog, sent)
    profile.put_posting(id, sent, month_of(today))
    http.json_of(201, with_id(id, sent))
  })
}

fn correct(caller: Veteran, request: Request, posting: PostingId, sent: Posting) -> Response {
  own.write(caller, request, (catalog, profile, today) => {
    if not profile.postings.has(posting) { fail error.not_found() }
    check_specialty(catalog, sent)
    profile.put_posting(posting, sent, month_of(today))
    http.json_of(200, with_id(posting, sent))
  })
}

fn remove(caller: Veteran, request: Request, posting: PostingId) -> Response {
  own.write(caller, request, (_, profile, _) => {
    profile.remove_posting(posting)
    http.empty(204)
  })
}

// A misspelled specialty would otherwise just get none of its questions.
fn check_specialty(catalog: Catalog, posting: Posting) {
  if posting.specialty is some(id) and not catalog.specialties.has(id) {
    fail unlisted("specialty")
  }
}
