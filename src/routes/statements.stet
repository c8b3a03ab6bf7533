// Approving résumé statements, and reading the résumé.
import error
import json { Json }
import server/http { Request, Response }
import server/verbs { Verbs }
import /src/entries { DutyId }
import /src/profile { Profile }
import /src/resume { Resume, draft_statements, is_approved, withheld_duties, write_resume }
import ./own { Veteran }

pub fn add_routes(edit router: http.Router<Text>) {
  router.read("GET /me/statements", list)
  router.write("PUT /me/statements/:duty/approval", approve)
  router.write("DELETE /me/statements/:duty/approval", withdraw)
  router.read("GET /me/resume", show_resume)
}

data DraftView is Json { duty: DutyId, text: Text, is_approved: Bool }
data Drafts is Json { items: List<DraftView>, withheld: List<DutyId> }

fn list(caller: Veteran, request: Request) -> Drafts {
  own.read(caller, request, (catalog, profile, _) => {
    items = draft_statements(catalog, profile.answers).map(draft => {
      DraftView { duty: draft.duty, text: draft.text, is_approved: is_approved(profile, draft) }
    })

    Drafts { items, withheld: withheld_duties(catalog, profile.answers) }
  })
}

data Approval is Json { text: Text }

fn approve(caller: Veteran, request: Request, duty: DutyId, sent: Approval) -> Response {
  claim before Profile.approve(_, approved, text) { approved == duty and text == sent.text }

  own.write(caller, request, (catalog, profile, _) => {
    drafts = draft_statements(catalog, profile.answers.filter(answer => answer.duty == duty))
    if error.found(drafts.first()).text != sent.text {
      fail error.conflict("that isn't this duty's current statement", code: "changed")
    }

    profile.approve(duty, sent.text)
    http.empty(204)
  })
}

fn withdraw(caller: Veteran, request: Request, duty: DutyId) -> Response {
  own.write(caller, request, (_, profile, _) => {
    profile.withdraw_approval(duty)
    http.empty(204)
  })
}

fn show_resume(caller: Veteran, request: Request) -> Resume {
  own.read(caller, request, write_resume)
}
