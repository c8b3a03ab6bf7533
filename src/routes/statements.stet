// Rewording and approving résumé statements, and reading the résumé.
import error
import json { Json }
import server/http { Request, Response }
import server/verbs { Verbs }
import /src/catalog { Catalog, reads_as_license }
import /src/credit { confirmed_duty }
import /src/entries { DutyId }
import /src/profile { Profile }
import /src/resume {
  Resume, Statement, draft_statements, is_approved, withheld_duties, write_resume,
}
import /src/text_types { Sentence, SentSentence }
import ./own { Veteran }

pub fn add_routes(edit router: http.Router<Text>) {
  router.read("GET /me/statements", list)
  router.read("GET /me/statements/:duty/wording", show_wording)
  router.write("PUT /me/statements/:duty/wording", reword)
  router.write("DELETE /me/statements/:duty/wording", forget_wording)
  router.write("PUT /me/statements/:duty/approval", approve)
  router.write("DELETE /me/statements/:duty/approval", withdraw)
  router.read("GET /me/resume", show_resume)
}

data DraftView is Json { duty: DutyId, text: Text, is_approved: Bool, is_own: Bool }
data Drafts is Json { items: List<DraftView>, withheld: List<DutyId> }

fn list(caller: Veteran, request: Request) -> Drafts {
  own.read(caller, request, (catalog, profile, _) => {
    items = draft_statements(catalog, profile.answers, profile.own_words).map(draft => DraftView {
      duty: draft.duty,
      text: draft.text,
      is_approved: is_approved(profile, draft),
      is_own: profile.own_words.has(draft.duty),
    })

    Drafts { items, withheld: withheld_duties(catalog, profile.answers, profile.own_words) }
  })
}

fn find_draft(catalog: Catalog, profile: Profile, duty: DutyId) -> Statement? {
  answers = profile.answers.filter(answer => answer.duty == duty)
  draft_statements(catalog, answers, profile.own_words).first()
}

data Wording is Json { words: Sentence }
data SentWording is Json { words: SentSentence }

fn show_wording(caller: Veteran, request: Request, duty: DutyId) -> Wording {
  own.read(caller, request, (_, profile, _) => {
    Wording { words: error.found(profile.own_words.get(duty)) }
  })
}

fn reword(caller: Veteran, request: Request, duty: DutyId, sent: SentWording) -> Response {
  claim before Profile.reword(_, reworded, words) { reworded == duty and words == sent.words }

  own.write(caller, request, (catalog, profile, _) => {
    if not profile.answers.any(it => it.duty == duty and confirmed_duty(catalog, it) is not none) {
      fail error.not_found()
    }

    if catalog.refuses(sent.words) { fail reads_as_license("words") }
    profile.reword(duty, sent.words)
    http.empty(204)
  })
}

fn forget_wording(caller: Veteran, request: Request, duty: DutyId) -> Response {
  own.write(caller, request, (_, profile, _) => {
    profile.forget_own_words(duty)
    http.empty(204)
  })
}

data Approval is Json { text: Text }

fn approve(caller: Veteran, request: Request, duty: DutyId, sent: Approval) -> Response {
  claim before Profile.approve(_, approved, text) { approved == duty and text == sent.text }

  own.write(caller, request, (catalog, profile, _) => {
    if error.found(find_draft(catalog, profile, duty)).text != sent.text {
      fail error.conflict("that isn't this duty's current statement", code: "changed")
    }

    profile.approve(duty, sent.text)
    http.empty(204)
  })
}

fn withdraw(caller: Veteran, request: Request, duty: DutyId) -> Response {
  own.write(caller, request, (_, profile, _) => {
    profile.withdraw_approval(duty)
    http.empty(204)
  })
}

fn show_resume(caller: Veteran, request: Request) -> Resume {
  own.read(caller, request, write_resume)
}
