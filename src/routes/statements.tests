import tasks
import server/scenarios
import /src/scenes { add_posting, engines_answer, engines_approval, signed_up, with_sample_catalog }

with scenarios

const approval_path = "/me/statements/engines/approval"
const empty_resume = `{"statements":[],"skills":[],"licenses":[]}`

test "a statement is on the résumé only while the veteran approves its exact words" {
  with_sample_catalog(() => {
    ann = signed_up("ann")
    expect ann.put(approval_path, engines_approval).status() == 404
    expect ann.put("{add_posting(ann)}/answers/engines", engines_answer).status() == 200
    expect ann.get("/me/statements").json_at("items.0.is_approved") == "false"
    expect ann.put(approval_path, `{"text":"Licensed engineer"}`).status() == 409
    expect ann.get("/me/resume").body == empty_resume

    expect ann.put(approval_path, engines_approval).status() == 204
    (drafts, resume) = (ann.get("/me/statements"), ann.get("/me/resume"))
    expect drafts.json_at("items.0.is_approved") == "true"
    expect resume.text_at("statements.0.text") == drafts.text_at("items.0.text")
    expect resume.json_at("skills") == `["Diesel engine repair"]`

    expect ann.delete(approval_path).status() == 204
    expect ann.get("/me/resume").body == empty_resume
  })
}

test "an approval that races with a correction never approves the corrected words" {
  with_sample_catalog(() => {
    ann = signed_up("ann")
    path = "{add_posting(ann)}/answers/engines"
    expect ann.put(path, engines_answer).status() == 200
    writes: List<(Text, Text)> = [
      (approval_path, engines_approval),
      (path, engines_answer.replace("2021", "2022")),
    ]
    statuses =
      simulate(only: [], () => tasks.map_index(2, i => ann.put(writes[i].0, writes[i].1).status()))
    expect statuses == [204, 200] or statuses == [409, 200]
    expect ann.get("/me/statements").contains("24 months")
    expect ann.get("/me/resume").body == empty_resume
  })
}
