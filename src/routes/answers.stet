// What a veteran says about each duty.
import error
import json { Json }
import server/http { Request, Response }
import server/verbs { Verbs }
import /src/entries { DutyId }
import /src/months { month_of }
import /src/profile { Answer, PostingId, Stints }
import /src/wording { Sentence }
import ./own { Veteran }
import ./replies { Items }

pub fn add_routes(edit router: http.Router<Text>) {
  router.read("GET /me/answers", list)
  router.write("PUT /me/postings/:posting/answers/:duty", save)
  router.write("DELETE /me/postings/:posting/answers/:duty", withdraw)
}

fn list(caller: Veteran, request: Request) -> Items<Answer> {
  own.read(caller, request, (_, profile, _) => Items { items: profile.answers })
}

// The question is sent back, since a counselor may have changed it after it was asked.
data SentAnswer is Json { question: Sentence, performed: Stints }

fn save(
  caller: Veteran,
  request: Request,
  posting: PostingId,
  duty: DutyId,
  sent: SentAnswer,
) -> Response {
  own.write(caller, request, (catalog, profile, today) => {
    if error.found(catalog.duties.get(duty)).question != sent.question {
      fail error.conflict("that isn't this duty's current question", code: "changed")
    }

    answer = Answer { posting, duty, question: sent.question, performed: sent.performed }
    profile.put_answer(answer, month_of(today))
    http.json_of(200, answer)
  })
}

fn withdraw(caller: Veteran, request: Request, posting: PostingId, duty: DutyId) -> Response {
  own.write(caller, request, (_, profile, _) => {
    profile.remove_answer(posting, duty)
    http.empty(204)
  })
}
