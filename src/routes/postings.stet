// Where and when a veteran served.
import error
import json { Json }
import uuid
import server/http { Request, Response }
import server/verbs { Verbs }
import /src/catalog { Catalog, unlisted }
import /src/entries { SpecialtyId }
import /src/months { Month, month_of }
import /src/profile { Posting, PostingId }
import /src/text_types { SentName }
import ./own { Veteran }
import ./replies { Items, WithId, with_id }

pub fn add_routes(edit router: http.Router<Text>) {
  router.read("GET /me/postings", list)

  // allow(mass-assignment): the veteran sets every field.
  router.write("POST /me/postings", add)

  // allow(mass-assignment): the veteran sets every field.
  router.write("PUT /me/postings/:posting", correct)
  router.write("DELETE /me/postings/:posting", remove)
}

fn list(caller: Veteran, request: Request) -> Items<WithId<PostingId, Posting>> {
  own.read(caller, request, (_, profile, _) => {
    Items { items: profile.postings.map((id, posting) => with_id(id, posting)) }
  })
}

// A posting, except that its title can't be invisible.
data SentPosting { title: SentName, specialty: SpecialtyId? = none, from: Month, to: Month? = none }
  where from <= (to else from), "can't end before it starts"

SentPosting is Json

fn SentPosting.to_saved(self) -> Posting {
  Posting { title: @title, specialty: @specialty, from: @from, to: @to }
}

fn add(caller: Veteran, request: Request, sent: SentPosting) -> Response {
  id = PostingId("{uuid.v4(Random.bytes(16))}")
  own.write(caller, request, (catalog, profile, today) => {
    check_specialty(catalog, sent)
    profile.put_posting(id, sent.to_saved(), month_of(today))
    http.json_of(201, with_id(id, sent))
  })
}

fn correct(caller: Veteran, request: Request, posting: PostingId, sent: SentPosting) -> Response {
  own.write(caller, request, (catalog, profile, today) => {
    if not profile.postings.has(posting) { fail error.not_found() }
    check_specialty(catalog, sent)
    profile.put_posting(posting, sent.to_saved(), month_of(today))
    http.json_of(200, with_id(posting, sent))
  })
}

fn remove(caller: Veteran, request: Request, posting: PostingId) -> Response {
  own.write(caller, request, (_, profile, _) => {
    profile.remove_posting(posting)
    http.empty(204)
  })
}

// A misspelled specialty would otherwise just get none of its questions.
fn check_specialty(catalog: Catalog, posting: SentPosting) {
  if posting.specialty is some(id) and not catalog.specialties.has(id) {
    fail unlisted("specialty")
  }
}
