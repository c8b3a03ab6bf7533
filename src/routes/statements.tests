import tasks
import server/scenarios
import /src/scenes { signed_up, with_ann, with_sample_catalog }
import /src/steps { add_posting, answer_json, confirm, empty_resume, engines_statement }

with scenarios

const approval_path = "/me/statements/engines/approval"

test "a statement is on the résumé only while the veteran approves its exact words" {
  with_sample_catalog(() => {
    ann = signed_up("ann")
    expect steps.approve(ann, engines_statement).status() == 404
    _ = confirm(ann, add_posting(ann))
    expect ann.get("/me/statements").json_at("items.0.is_approved") == "false"
    expect ann.put(approval_path, `{"text":"Licensed engineer"}`).status() == 409
    expect ann.get("/me/resume").body == empty_resume

    expect steps.approve(ann, engines_statement).status() == 204
    (drafts, resume) = (ann.get("/me/statements"), ann.get("/me/resume"))
    expect drafts.json_at("items.0.is_approved") == "true"
    expect resume.text_at("statements.0.text") == drafts.text_at("items.0.text")
    expect resume.json_at("skills") == `["Diesel engine repair"]`

    expect ann.delete(approval_path).status() == 204
    expect ann.get("/me/resume").body == empty_resume
  })
}

test "an approval that races with a correction never approves the corrected words" {
  with_ann((ann, answer_path) => {
    statuses = simulate(only: [], () => tasks.map_index(2, i => {
      if i == 0 {
        steps.approve(ann, engines_statement).status()
      } else {
        ann.put(answer_path, answer_json(from: "2022-01")).status()
      }
    }))

    expect statuses == [204, 200] or statuses == [409, 200]
    expect ann.get("/me/statements").contains("24 months")
    expect ann.get("/me/resume").body == empty_resume
  })
}
