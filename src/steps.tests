// What people do in many scenes, and what they get back.
import json
import server/scenarios { Reply, TestClient }

pub const mechanic_posting =
  `{"title":"Motor pool","specialty":"army-91b","from":"2020-01","to":"2023-12"}`

// Returns the new posting's path.
pub fn add_posting(veteran: TestClient, posting: Str = mechanic_posting) -> Text {
  "/me/postings/{veteran.post("/me/postings", posting).text_at("id")}"
}

pub const engines_question = "Did you diagnose and repair diesel engines?"
pub const engines_statement = "Diagnosed and repaired diesel engines"

// The answer of a veteran who worked independently in these months.
pub fn answer_json(
  question: Str = engines_question,
  from: Str = "2021-01",
  to: Str = "2023-12",
) -> Text {
  stint = json.object().put("from", from).put("to", to).put("independence", "independent").finish()
  "\{\"question\":{json.quote(question)},\"performed\":[{stint}]}"
}

// Gives that answer to the duty's current question, and returns the answer's path.
pub fn confirm(
  veteran: TestClient,
  posting: Str,
  duty: Str = "engines",
  from: Str = "2021-01",
  to: Str = "2023-12",
) -> Text {
  question = veteran.get("/catalog/duties/{duty}").text_at("question")
  path = "{posting}/answers/{duty}"
  expect veteran.put(path, answer_json(question, from, to)).status() == 200
  path
}

pub fn finish(veteran: TestClient, course: Str, month: Str = "2026-12") {
  body = json.object().put("finished", month).finish()
  expect veteran.put("/me/courses/{course}", body).status() == 204
}

// The draft for a duty that was confirmed up to December 2023, as it is by default.
pub fn draft_of(words: Str, months: Int = 36) -> Text {
  "{words} ({months} months working independently, most recently in December 2023)"
}

pub fn approval_json(words: Str) -> Text { json.object().put("text", draft_of(words)).finish() }

pub fn approve(veteran: TestClient, words: Str, duty: Str = "engines") -> Reply {
  veteran.put("/me/statements/{duty}/approval", approval_json(words))
}

pub fn reword(veteran: TestClient, words: Str, duty: Str = "engines") -> Reply {
  veteran.put("/me/statements/{duty}/wording", json.object().put("words", words).finish())
}

pub fn approve_own_words(veteran: TestClient, words: Str) {
  expect reword(veteran, words).status() == 204 and approve(veteran, words).status() == 204
}

pub const empty_resume = `{"statements":[],"skills":[],"licenses":[]}`

// The résumé that has just the statement about engines, in these words.
pub fn resume_with(words: Str) -> Text {
  `{"statements":[{"duty":"engines","text":`
    + json.quote(draft_of(words))
    + `}],`
    + `"skills":["Diesel engine repair"],"licenses":[]}`
}

// Saves an entry at this path under /catalog/.
pub fn save_entry(counselor: TestClient, path: Str, body: Str) {
  expect counselor.put("/catalog/{path}", body).status() == 200
}

pub fn save_entries(counselor: TestClient, entries: [(Str, Str)]) {
  for (path, body) in entries { save_entry(counselor, path, body) }
}

// A specialty, a skill or a license.
pub fn name_json(name: Str) -> Text { json.object().put("name", name).finish() }

pub fn duty_json(
  statement: Str,
  skills: [Text] = [],
  question: Str = "Did you?",
  specialties: [Text] = [],
) -> Text {
  json.object()
    .put("question", question)
    .put("statement", statement)
    .put("specialties", specialties)
    .put("skills", skills)
    .finish()
}

// This field of each item in one of the reply's lists.
pub fn column(reply: Reply, list: Str, field: Str = "id") -> List<Text> {
  List.filled_by(reply.int_at("{list}.size"), i => Text(reply.text_at("{list}.{i}.{field}")))
}
