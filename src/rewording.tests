// A veteran's own words for a résumé statement.
import json
import tasks
import server/scenarios { TestClient, power_loss, start }
import ./earlier { on_earlier_version, with_earlier_version }
import ./scenes { load_sample_catalog, logged_in, signed_up, with_ann }
import ./steps {
  add_posting, answer_json, approve, approve_own_words, confirm, draft_of, duty_json, empty_resume,
  engines_question, engines_statement, resume_with, reword, save_entry,
}

with scenarios

const wording_path = "/me/statements/engines/wording"
const fleet = "Kept a fleet of 40 diesel trucks running"

// The text of the veteran's only draft, whether it's in their own words, and whether it's approved.
fn only_draft(veteran: TestClient) -> (Text, Bool, Bool) {
  drafts = veteran.get("/me/statements")
  expect drafts.int_at("items.size") == 1
  draft = json.parse(drafts.json_at("items.0"))
  (draft.at("text").text(), draft.at("is_own").bool(), draft.at("is_approved").bool())
}

// Like `with_ann`, once she has sent and approved her own words.
fn with_own_words(scene: fn(TestClient, Str)) {
  with_ann((ann, answer_path) => {
    approve_own_words(ann, fleet)
    scene(ann, answer_path)
  })
}

fn change_engines(question: Str = engines_question, statement: Str = engines_statement) {
  duty = duty_json(statement, ["diesel"], question, ["army-91b"])
  save_entry(logged_in("admin"), "duties/engines", duty)
}

test "own words take the counselor's place, and reach the résumé once they're approved" {
  with_ann((ann, _) => {
    expect only_draft(ann) == (draft_of(engines_statement), false, false)
    expect reword(ann, fleet).status() == 204
    expect only_draft(ann) == (draft_of(fleet), true, false)
    expect ann.get("/me/resume").body == empty_resume
    expect approve(ann, fleet).status() == 204
    expect ann.get("/me/resume").body == resume_with(fleet)

    expect reword(ann, "Kept 50 trucks running").status() == 204
    expect only_draft(ann) == (draft_of("Kept 50 trucks running"), true, false)
    expect ann.get("/me/resume").body == empty_resume
  })
}

test "deleting own words brings back the counselor's, with their approval" {
  with_ann((ann, _) => {
    expect approve(ann, engines_statement).status() == 204 and reword(ann, fleet).status() == 204
    expect ann.get("/me/resume").body == empty_resume
    expect approve(ann, engines_statement).status() == 409

    expect ann.delete(wording_path).status() == 204
    expect only_draft(ann) == (draft_of(engines_statement), false, true)
    expect ann.get("/me/resume").body == resume_with(engines_statement)
    expect ann.delete(wording_path).status() == 404
  })
}

test "own words can be deleted while their duty has no draft" {
  with_own_words((ann, _) => {
    change_engines(question: "Did you fix diesels?")
    expect ann.delete(wording_path).status() == 204
    change_engines(question: engines_question)
    expect only_draft(ann) == (draft_of(engines_statement), false, false)
  })
}

test "own words outlast a new statement and a correction, and are nobody else's" {
  with_own_words((ann, answer_path) => {
    bo = signed_up("bo")
    _ = confirm(bo, add_posting(bo))
    change_engines(statement: "Repaired diesel engines")
    expect only_draft(ann) == (draft_of(fleet), true, true)
    expect ann.get("/me/resume").body == resume_with(fleet)
    expect only_draft(bo) == (draft_of("Repaired diesel engines"), false, false)

    expect ann.put(answer_path, answer_json(from: "2020-01")).status() == 200
    expect only_draft(ann) == (draft_of(fleet, 48), true, false)
  })
}

test "own words outlast a new question, and are forgotten with the answer" {
  with_own_words((ann, answer_path) => {
    change_engines(question: "Did you fix diesels?")
    expect ann.get("/me/statements").body == `{"items":[],"withheld":[]}`
    expect reword(ann, "Other words").status() == 404

    answer = answer_json("Did you fix diesels?")
    expect ann.put(answer_path, answer).status() == 200
    expect only_draft(ann) == (draft_of(fleet), true, true)

    expect ann.delete(answer_path).status() == 204 and ann.put(answer_path, answer).status() == 200
    expect only_draft(ann) == (draft_of(engines_statement), false, false)
  })
}

test "a denial keeps own words, until its posting is removed" {
  with_own_words((ann, answer_path) => {
    posting = add_posting(ann)
    denial = json.object().put("question", engines_question).put("performed", List<Int>()).finish()
    expect ann.put("{posting}/answers/engines", denial).status() == 200
    expect ann.delete(answer_path).status() == 204
    expect ann.put(answer_path, answer_json()).status() == 200
    expect only_draft(ann) == (draft_of(fleet), true, true)

    expect ann.delete(answer_path).status() == 204 and ann.delete(posting).status() == 204
    expect ann.put(answer_path, answer_json()).status() == 200
    expect only_draft(ann) == (draft_of(engines_statement), false, false)
  })
}

test "own words are one line of 1 to 300 characters" {
  with_own_words((ann, _) => {
    for words in ["", "   ", "Two\nlines", "Two\u{2028}lines", "x".repeat(301)] {
      expect reword(ann, words).status() == 400
      expect ann.get("/me/resume").body == resume_with(fleet)
    }

    for words in ["x", "x".repeat(300), "é".repeat(300)] {
      expect reword(ann, words).status() == 204
      expect only_draft(ann) == (draft_of(words), true, false)
    }
  })
}

test "only a confirmed duty can be reworded" {
  with_own_words((ann, answer_path) => {
    denial = `{"question":"Did you sign for and inventory equipment?","performed":[]}`
    expect ann.put(answer_path.replace("engines", "property"), denial).status() == 200
    for duty in ["property", "recovery", "nothing"] {
      expect reword(ann, "Did it well", duty).status() == 404
    }

    expect ann.get("/me/resume").body == resume_with(fleet)
  })
}

test "own words change no skill, question, gap or route" {
  with_ann((ann, _) => {
    words = "Repaired hydraulic pumps and diesel engines"
    job = "occupations/equipment-technician"
    routes = ["skills", "questions", "shortlist", "answers", "training/equipment", job]
    before = routes.map(route => ann.get("/me/{route}").body)
    approve_own_words(ann, words)
    expect routes.map(route => ann.get("/me/{route}").body) == before
    expect ann.get("/me/{job}").json_at("missing_skills").contains(`"hydraulics"`)
    expect ann.get("/me/resume").body == resume_with(words)
  })
}

test "own words that read as a license are refused, even if it's held" {
  with_own_words((ann, _) => {
    expect ann.put("/me/licenses/cdl", "\{}").status() == 204
    before = ann.get("/me/resume").body
    for words in ["Licensed diesel mechanic", "Served as an E.M.T.", "Drove with a CDL"] {
      refusal = reword(ann, words)
      expect refusal.status() == 400
      expect refusal.text_at("error") == "names_license" and refusal.text_at("field") == "words"
      expect only_draft(ann) == (draft_of(fleet), true, true)
      expect ann.get("/me/resume").body == before
    }
  })
}

test "own words are withheld for as long as a license that they name is listed" {
  with_ann((ann, _) => {
    (admin, license) = (logged_in("admin"), "/catalog/licenses/master")
    words = "Was the shop's master technician"
    approve_own_words(ann, words)
    skills = ann.get("/me/skills").body

    expect admin.put(license, `{"name":"Master Technician"}`).status() == 200
    expect ann.get("/me/statements").body == `{"items":[],"withheld":["engines"]}`
    expect ann.get("/me/resume").body == empty_resume
    expect ann.get("/me/skills").body == skills
    expect approve(ann, words).status() == 404

    expect admin.delete(license).status() == 204
    expect ann.get("/me/resume").body == resume_with(words)

    expect admin.put(license, `{"name":"Master Technician"}`).status() == 200
    expect ann.delete(wording_path).status() == 204
    expect only_draft(ann) == (draft_of(engines_statement), false, false)
    expect reword(ann, fleet).status() == 204
  })
}

test "withheld own words can be read and mended, by their owner alone" {
  with_ann((ann, _) => {
    (bob, words) = (signed_up("bob"), "Worked as a paramedic")
    _ = confirm(bob, add_posting(bob))
    approve_own_words(ann, words)
    save_entry(logged_in("admin"), "licenses/medic", `{"name":"Paramedic"}`)
    expect ann.get("/me/statements").body == `{"items":[],"withheld":["engines"]}`
    expect ann.get(wording_path).body == `{"words":"Worked as a paramedic"}`
    expect bob.get(wording_path).status() == 404

    expect reword(ann, "Served as a paramedic").status() == 400
    expect ann.get(wording_path).text_at("words") == words
    expect reword(ann, "Fixed trucks").status() == 204
    expect only_draft(ann) == (draft_of("Fixed trucks"), true, false)
    expect ann.get("/me/resume").body == empty_resume
    expect approve(ann, "Fixed trucks").status() == 204
    expect ann.get("/me/resume").body == resume_with("Fixed trucks")
    expect reword(ann, "Towed trucks", "recovery").status() == 404
  })
}

test "own words that an earlier version saved are kept, and judged by today's check" {
  with_earlier_version(() => {
    load_sample_catalog()
    (admin, ann, cat, dee) =
      (logged_in("admin"), signed_up("ann"), signed_up("cat"), signed_up("dee"))
    (as_emt, as_e5) = ("Served as an EMT-B", "Served as E-5 team leader in the motor pool")
    saved = [(ann, as_emt), (cat, as_e5), (dee, "\u{200b}")]
    for (veteran, _) in saved { _ = confirm(veteran, add_posting(veteran)) }
    record = ["/me/postings", "/me/answers"]
    before = record.map(path => dee.get(path).body)
    on_earlier_version(() => {
      for (veteran, words) in saved { approve_own_words(veteran, words) }

      emt = `{"name":"Emergency Medical Technician - Basic (EMT-B)"}`
      ase = `{"name":"Automotive Service Excellence (ASE)"}`
      save_entry(admin, "licenses/emt", emt)
      save_entry(admin, "licenses/ase", ase)
    })

    for (veteran, words) in saved { expect veteran.get(wording_path).text_at("words") == words }
    expect cat.get("/me/resume").body == resume_with(as_e5)
    for veteran in [ann, dee] {
      expect veteran.get("/me/statements").body == `{"items":[],"withheld":["engines"]}`
      expect veteran.get("/me/resume").body == empty_resume
    }

    expect record.map(path => dee.get(path).body) == before
    expect reword(dee, fleet).status() == 204
    expect only_draft(dee) == (draft_of(fleet), true, false)
  })
}

test "own words and their approval outlast a power failure" {
  with_own_words((ann, _) => {
    power_loss()
    start([])
    expect only_draft(ann) == (draft_of(fleet), true, true)
    expect ann.get("/me/resume").body == resume_with(fleet)
  })
}

test "an approval that races with new words never approves them" {
  with_ann((ann, _) => {
    statuses = simulate(only: [], () => tasks.map_index(2, i => {
      if i == 0 { approve(ann, engines_statement).status() } else { reword(ann, fleet).status() }
    }))

    expect statuses == [204, 204] or statuses == [409, 204]
    expect only_draft(ann) == (draft_of(fleet), true, false)
    expect ann.get("/me/resume").body == empty_resume
  })
}

test "words that race with the removal of the last answer aren't left behind" {
  with_ann((ann, answer_path) => {
    statuses = simulate(only: [], () => tasks.map_index(2, i => {
      if i == 0 { reword(ann, fleet).status() } else { ann.delete(answer_path).status() }
    }))

    expect statuses == [204, 204] or statuses == [404, 204]
    expect ann.delete(wording_path).status() == 404
  })
}
