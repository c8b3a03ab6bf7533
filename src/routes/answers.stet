// The interview: its questions, and what a veteran says about each duty.
import error
import json { Json }
import server/http { Request, Response }
import server/verbs { Verbs }
import /src/entries { DutyId }
import /src/fit { Candidate }
import /src/interview { open_questions }
import /src/months { month_of }
import /src/profile { Answer, PostingId, Profile, Stints }
import /src/text_types { SentSentence }
import ./own { Veteran }
import ./replies { Items, PageSize }

pub fn add_routes(edit router: http.Router<Text>) {
  router.read("GET /me/questions", ask)
  router.read("GET /me/answers", list)
  router.write("PUT /me/postings/:posting/answers/:duty", save)
  router.write("DELETE /me/postings/:posting/answers/:duty", withdraw)
}

data Wanted is http.Query { limit: PageSize = 5 }
data QuestionView { duty: DutyId, question: Text, postings: List<PostingId>, could_open: Int }
data Questions is Json { items: List<QuestionView>, remaining: Int, follow_up: Text }

const follow_up =
  "If you did, in which months, and how independently: assisted, supervised, independent or led?"

fn ask(caller: Veteran, request: Request, wanted: Wanted) -> Questions {
  own.read(caller, request, (catalog, profile, today) => {
    questions = open_questions(Candidate(catalog, profile, today))
    items = questions.first_items(wanted.limit).map(question => QuestionView {
      duty: question.duty,
      question: question.text,
      postings: question.postings,
      could_open: question.worth.could_open,
    })

    Questions { items, remaining: questions.size, follow_up }
  })
}

fn list(caller: Veteran, request: Request) -> Items<Answer> {
  own.read(caller, request, (_, profile, _) => Items { items: profile.answers })
}

// The question is sent back, since a counselor may have changed it after it was asked.
data SentAnswer is Json { question: SentSentence, performed: Stints }

fn save(
  caller: Veteran,
  request: Request,
  posting: PostingId,
  duty: DutyId,
  sent: SentAnswer,
) -> Response {
  claim before Profile.put_answer(_, saved, _) {
    saved == Answer { posting, duty, question: sent.question, performed: sent.performed }
  }

  own.write(caller, request, (catalog, profile, today) => {
    if error.found(catalog.duties.get(duty)).question != sent.question {
      fail error.conflict("that isn't this duty's current question", code: "changed")
    }

    answer = Answer { posting, duty, question: sent.question, performed: sent.performed }
    profile.put_answer(answer, month_of(today))
    http.json_of(200, answer)
  })
}

fn withdraw(caller: Veteran, request: Request, posting: PostingId, duty: DutyId) -> Response {
  own.write(caller, request, (_, profile, _) => {
    profile.remove_answer(posting, duty)
    http.empty(204)
  })
}
