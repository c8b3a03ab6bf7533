// Wording that an earlier version saved, and that the catalog would now refuse.
import json
import server/scenarios { TestClient, checkpoint }
import ./earlier { save_license_unchecked, with_earlier_version }
import ./scenes { load_sample_catalog, logged_in, signed_up }

with scenarios

const emt = `{"name":"Emergency Medical Technician (EMT)"}`

// The scene starts with no license that rules out "EMT", and is given an admin.
fn with_emt_unlisted(scene: fn(TestClient)) {
  with_earlier_version(() => {
    load_sample_catalog()
    admin = logged_in("admin")
    expect admin.put("/catalog/licenses/emt", `{"name":"Ambulance Permit"}`).status() == 200
    scene(admin)
  })
}

fn put_duty(admin: TestClient, id: Str, statement: Str, skills: [Text]) {
  body = json.object()
    .put("question", "Did you?")
    .put("statement", statement)
    .put("specialties", List<Text>())
    .put("skills", skills)
  expect admin.put("/catalog/duties/{id}", body.finish()).status() == 200
}

fn confirm(veteran: TestClient, duty: Str) {
  posting = veteran.post("/me/postings", `{"title":"Medic","from":"2022-01"}`).text_at("id")
  answer = `{"question":"Did you?",`
    + `"performed":[{"from":"2022-01","to":"2025-12","independence":"independent"}]}`
  expect veteran.put("/me/postings/{posting}/answers/{duty}", answer).status() == 200
}

fn draft_of(statement: Str) -> Text {
  "{statement} (48 months working independently, most recently in December 2025)"
}

// Returns the reply's status.
fn approve(veteran: TestClient, duty: Str, statement: Str) -> Int {
  body = json.object().put("text", draft_of(statement)).finish()
  veteran.put("/me/statements/{duty}/approval", body).status()
}

// Returns Ann, who approved a statement that now names a license.
fn served_as_an_emt(admin: TestClient) -> TestClient {
  ann = signed_up("ann")
  put_duty(admin, "casualties", "Served as an EMT", ["trauma"])
  confirm(ann, "casualties")
  expect approve(ann, "casualties", "Served as an EMT") == 204
  save_license_unchecked(admin, "emt", emt)
  ann
}

test "a saved statement that names a license is withheld, and its credit stays" {
  with_emt_unlisted(admin => {
    since = checkpoint()
    ann = served_as_an_emt(admin)
    expect ann.get("/me/resume").body == `{"statements":[],"skills":[],"licenses":[]}`
    expect ann.get("/me/statements").body == `{"items":[],"withheld":["casualties"]}`
    expect approve(ann, "casualties", "Served as an EMT") == 404

    skills = ann.get("/me/skills")
    expect skills.text_at("items.0.id") == "trauma"
    expect skills.int_at("items.0.experience.0.months") == 48
    expect ann.get("/me/occupations/ambulance-crew").json_at("met_by_experience") == `["trauma"]`
    expect admin.get("/catalog/duties/casualties").text_at("statement") == "Served as an EMT"
    expect since.was_logged("duties/casualties")
  })
}

test "a withheld statement that's reworded needs a new approval" {
  with_emt_unlisted(admin => {
    (ann, mended) = (served_as_an_emt(admin), "Assessed and stabilized injured patients")
    put_duty(admin, "casualties", mended, ["trauma"])
    drafts = ann.get("/me/statements")
    expect drafts.json_at("withheld") == "[]" and drafts.int_at("items.size") == 1
    expect drafts.json_at("items.0.is_approved") == "false"

    expect approve(ann, "casualties", mended) == 204
    resume = ann.get("/me/resume")
    expect resume.text_at("statements.0.text") == draft_of(mended)
    expect resume.json_at("skills") == `["Trauma care"]`
  })
}

test "a saved skill that names a license has no name until it's renamed" {
  with_emt_unlisted(admin => {
    (bo, statement) = (signed_up("bo"), "Sorted patients by urgency")
    expect admin.put("/catalog/skills/triage", `{"name":"EMT care"}`).status() == 200
    put_duty(admin, "sorting", statement, ["triage", "trauma"])
    confirm(bo, "sorting")
    expect approve(bo, "sorting", statement) == 204
    save_license_unchecked(admin, "emt", emt)

    (resume, skills) = (bo.get("/me/resume"), bo.get("/me/skills"))
    expect resume.text_at("statements.0.text") == draft_of(statement)
    expect resume.json_at("skills") == `["Trauma care"]`
    expect bo.get("/me/statements").json_at("withheld") == "[]"
    expect skills.json_at("items.0").starts_with(`{"id":"triage","duties":["sorting"],`)
    expect skills.int_at("items.0.experience.0.months") == 48

    expect admin.put("/catalog/skills/triage", `{"name":"Triage"}`).status() == 200
    expect bo.get("/me/resume").json_at("skills") == `["Triage","Trauma care"]`
    expect bo.get("/me/skills").text_at("items.0.name") == "Triage"
  })
}
