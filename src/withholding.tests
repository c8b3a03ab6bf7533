// Wording that an earlier version saved, and that the catalog would now refuse.
import json
import random
import server/scenarios { TestClient, checkpoint }
import ./earlier { on_earlier_version, save_license_unchecked, with_earlier_version }
import ./scenes { load_sample_catalog, logged_in, signed_up }
import ./steps {
  add_posting, approve, column, confirm, draft_of, duty_json, empty_resume, name_json, reword,
  save_entry,
}

with scenarios

const emt = `{"name":"Emergency Medical Technician (EMT)"}`

// The scene starts with no license that rules out "EMT", and is given an admin.
fn with_emt_unlisted(scene: fn(TestClient)) {
  with_earlier_version(() => {
    load_sample_catalog()
    admin = logged_in("admin")
    save_entry(admin, "licenses/emt", `{"name":"Ambulance Permit"}`)
    scene(admin)
  })
}

const ongoing_posting = `{"title":"Medic","from":"2021-01"}`

// Returns Ann, who approved a statement that now names a license.
fn served_as_an_emt(admin: TestClient) -> TestClient {
  ann = signed_up("ann")
  save_entry(admin, "duties/casualties", duty_json("Served as an EMT", ["trauma"]))
  _ = confirm(ann, add_posting(ann, ongoing_posting), "casualties")
  expect approve(ann, "Served as an EMT", "casualties").status() == 204
  save_license_unchecked(admin, "emt", emt)
  ann
}

test "a saved statement that names a license is withheld, and its credit stays" {
  with_emt_unlisted(admin => {
    since = checkpoint()
    ann = served_as_an_emt(admin)
    expect ann.get("/me/resume").body == empty_resume
    expect ann.get("/me/statements").body == `{"items":[],"withheld":["casualties"]}`
    expect approve(ann, "Served as an EMT", "casualties").status() == 404

    skills = ann.get("/me/skills")
    expect skills.text_at("items.0.id") == "trauma"
    expect skills.int_at("items.0.experience.0.months") == 36
    aide = `{"name":"N","skills":[{"skill":"trauma","months":36,"within_months":48}]}`
    save_entry(admin, "occupations/aide", aide)
    expect ann.get("/me/occupations/aide").json_at("met_by_experience") == `["trauma"]`
    expect admin.get("/catalog/duties/casualties").text_at("statement") == "Served as an EMT"
    expect since.was_logged("duties/casualties")
  })
}

test "a withheld statement that's reworded needs a new approval" {
  with_emt_unlisted(admin => {
    (ann, mended) = (served_as_an_emt(admin), "Assessed and stabilized injured patients")
    save_entry(admin, "duties/casualties", duty_json(mended, ["trauma"]))
    drafts = ann.get("/me/statements")
    expect drafts.json_at("withheld") == "[]" and drafts.int_at("items.size") == 1
    expect drafts.json_at("items.0.is_approved") == "false"

    expect approve(ann, mended, "casualties").status() == 204
    resume = ann.get("/me/resume")
    expect resume.text_at("statements.0.text") == draft_of(mended)
    expect resume.json_at("skills") == `["Trauma care"]`
  })
}

test "a veteran can put a withheld statement of the counselor's in their own words" {
  with_emt_unlisted(admin => {
    (ann, path) = (served_as_an_emt(admin), "/me/statements/casualties/wording")
    expect ann.get(path).status() == 404
    expect reword(ann, "Gave aid", "casualties").status() == 204
    expect ann.get("/me/resume").json_at("statements") == "[]"
    expect approve(ann, "Gave aid", "casualties").status() == 204
    expect ann.get("/me/resume").text_at("statements.0.text") == draft_of("Gave aid")

    expect ann.delete(path).status() == 204
    expect ann.get("/me/statements").body == `{"items":[],"withheld":["casualties"]}`
  })
}

test "a saved skill that names a license has no name until it's renamed" {
  with_emt_unlisted(admin => {
    (bo, statement) = (signed_up("bo"), "Sorted patients by urgency")
    save_entry(admin, "skills/triage", `{"name":"EMT care"}`)
    save_entry(admin, "duties/sorting", duty_json(statement, ["triage", "trauma"]))
    _ = confirm(bo, add_posting(bo, ongoing_posting), "sorting")
    expect approve(bo, statement, "sorting").status() == 204
    save_license_unchecked(admin, "emt", emt)

    (resume, skills) = (bo.get("/me/resume"), bo.get("/me/skills"))
    expect resume.text_at("statements.0.text") == draft_of(statement)
    expect resume.json_at("skills") == `["Trauma care"]`
    expect bo.get("/me/statements").json_at("withheld") == "[]"
    expect skills.json_at("items.0").starts_with(`{"id":"triage","duties":["sorting"],`)
    expect skills.int_at("items.0.experience.0.months") == 36

    save_entry(admin, "skills/triage", `{"name":"Triage"}`)
    expect bo.get("/me/resume").json_at("skills") == `["Triage","Trauma care"]`
    expect bo.get("/me/skills").text_at("items.0.name") == "Triage"
  })
}

const phrases = [
  "Welded",
  "Drove a truck",
  "Led EMTs",
  "Was a flight medic",
  "Did A+ work",
  "Relicensed drivers",
  "\u{200b} \u{3164}",
]

const licenses = [
  emt,
  `{"name":"Flight Medic"}`,
  `{"name":"A+"}`,
  `{"name":"Pilot","aliases":["medic","E.M.T."]}`,
]

// Each id is a skill's, a license's and a duty's. They're confirmed in this order.
const ids: List<Text> = ["c", "a", "b"]

fn skills_of(duty: Str) -> List<Text> {
  if duty == "a" { ["a", "b"] } else { [duty] }
}

type Model {
  words: Map<Text, Text> = Map(),     // by the entry's path
  approved: Map<Text, Text> = Map(),  // by duty
}

// Returns whether the catalog accepted these words.
fn send(admin: TestClient, kind: Str, id: Str, words: Str) -> Bool {
  body = if kind == "duties" { duty_json(words, skills_of(id)) } else { name_json(words) }

  reply = admin.put("/catalog/{kind}/{id}", body)
  refusal = if words == phrases.last() { "bad_request" } else { "names_license" }
  expect reply.status() == 200 or reply.text_at("error") == refusal
  reply.status() == 200
}

fn Model.reword(edit self, admin: TestClient, kind: Str, id: Str, words: Str) {
  if send(admin, kind, id, words) { @words["{kind}/{id}"] = words }
}

fn Model.passes(self, admin: TestClient, kind: Str, id: Str) -> Bool {
  send(admin, kind, id, @words["{kind}/{id}"])
}

fn Model.take_step(edit self, edit rng: random.Rng, ann: TestClient, admin: TestClient) {
  (id, words) = (ids[rng.below(3)], phrases[rng.below(phrases.size)])
  match rng.below(5) {
    0 => @reword(admin, "skills", id, words)
    1 => @reword(admin, "duties", id, words)
    2 => _ = admin.put("/catalog/licenses/{id}", licenses[rng.below(4)])
    3 => _ = admin.delete("/catalog/licenses/{id}")
    else => {
      statement = @words["duties/{id}"]
      status = approve(ann, statement, id).status()
      expect status == if @passes(admin, "duties", id) { 204 } else { 404 }
      if status == 204 { @approved[id] = statement }
    }
  }
}

fn Model.check(self, ann: TestClient, admin: TestClient) {
  (drafts, skills, resume) =
    (ann.get("/me/statements"), ann.get("/me/skills"), ann.get("/me/resume"))
  drafted = ids.filter(id => @passes(admin, "duties", id))
  named = ids.filter(id => @passes(admin, "skills", id))
  shown = drafted.filter(id => @approved.get(id) == @words["duties/{id}"])

  expect column(resume, "statements", "text") == shown.map(id => draft_of(@words["duties/{id}"]))
  listed = named.filter(skill => shown.any(duty => skills_of(duty).has(skill)))
  expect resume.json_at("skills") == json.encode(listed.map(id => @words["skills/{id}"]))
  expect column(drafts, "items", "text") == drafted.map(id => draft_of(@words["duties/{id}"]))
  expect drafts.json_at("withheld") == json.encode(ids.filter(id => not drafted.has(id)).sorted())

  expect column(skills, "items") == ids
  for at, id in ids {
    expect skills.int_at("items.{at}.experience.0.months") == 36
    expect json.parse(skills.json_at("items.{at}")).at("name").opt_text()
      == if named.has(id) { some(@words["skills/{id}"]) } else { none }
  }
}

test "saved wording is shown exactly if the catalog would accept it now" (seed: u64) {
  set_time_limit(5m)
  with_earlier_version(() => {
    (admin, ann) = (logged_in("admin"), signed_up("ann"))
    var rng = random.new(seed), model = Model {}
    on_earlier_version(
      () => for id in ids {
        save_entry(admin, "licenses/{id}", licenses[rng.below(4)])
        for kind in ["skills", "duties"] {
          model.reword(admin, kind, id, phrases[rng.below(phrases.size)])
        }

        model.approved[id] = model.words["duties/{id}"]
        expect approve(ann, model.approved[id], id).status() == 204
      }
    )

    for id in ids + ["a"] { _ = confirm(ann, add_posting(ann, ongoing_posting), id) }
    for _ in 0..10 {
      model.check(ann, admin)
      model.take_step(edit rng, ann, admin)
    }
  })
}
