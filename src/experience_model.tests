// A veteran's skills, gaps and résumé against a plain model, as their answers and words change. The
// proofs stop at functions, and this checks that the routes give those functions the right data,
// and report their answers.
import json
import random
import server/scenarios { TestClient }
import ./scenes { logged_in, signed_up, with_server }
import ./steps { add_posting, column, duty_json, reword, save_entries, save_entry }

with scenarios

// Duty 0 shows the skill "a", duty 1 shows both, and duty 2 shows "b".
const duty_skills: List<List<Text>> = [["a"], ["a", "b"], ["b"]]
const ladder = ["assisted", "supervised", "independent", "led"]

// Months are counted from January 2023, which is 50 before the scene's own month.
data Span { first: Int, last: Int, level: Int }
data SentStint is json.Json { from: Text, to: Text, independence: Text }

type Model {
  postings: List<Text>,                      // their paths
  versions: List<Int> = [0, 0, 0],           // of each duty's question
  confirmed: Map<(Int, Int), Span> = Map(),  // by posting and duty
  answered: Set<(Int, Int)> = Set(),         // the same, with denials and answers to old questions
  statements: List<Text> = ["Did duty 0", "Did duty 1", "Did duty 2"],
  own_words: Map<Int, Text> = Map(),
  approved: Map<Int, Text> = Map(),
  is_licensed: Bool = false,
  lists_divers: Bool = false,  // whether the catalog has a license for them
}

fn month_name(month: Int) -> Text { "2023-{(month + 1).zero_pad(2)}" }

fn Model.question(self, duty: Int) -> Text { "Duty {duty}, version {@versions[duty]}?" }

fn Model.months(self, counts: fn(Int, Span) -> Bool) -> List<Int> {
  List.filled_by(12, month => month).filter(month => {
    @confirmed.any(((_, duty), span) => counts(duty, span) and span.first <= month <= span.last)
  })
}

fn Model.skill_months(self, skill: Str, level: Int) -> List<Int> {
  @months((duty, span) => duty_skills[duty].has(skill) and span.level >= level)
}

fn Model.put_duty(self, admin: TestClient, duty: Int) {
  save_entry(
    admin,
    "duties/{duty}",
    duty_json(@statements[duty], duty_skills[duty], @question(duty)),
  )
}

fn Model.answer(edit self, ann: TestClient, posting: Int, duty: Int, span: Span?) {
  var performed = List<SentStint>()
  @answered.add((posting, duty))
  _ = @confirmed.swap_remove((posting, duty))
  if span is some(it) {
    @confirmed[(posting, duty)] = it
    performed.push(SentStint {
      from: month_name(it.first),
      to: month_name(it.last),
      independence: ladder[it.level],
    })
  }

  body = json.object().put("question", @question(duty)).put("performed", performed).finish()
  expect ann.put("{@postings[posting]}/answers/{duty}", body).status() == 200
}

fn Model.remove_answer(edit self, ann: TestClient, posting: Int, duty: Int) {
  expect ann.delete("{@postings[posting]}/answers/{duty}").status()
    == if @answered.has((posting, duty)) { 204 } else { 404 }
  _ = @answered.swap_remove((posting, duty))
  _ = @confirmed.swap_remove((posting, duty))
  if not @answered.has((1 - posting, duty)) {
    _ = @own_words.swap_remove(duty)
    _ = @approved.swap_remove(duty)
  }
}

// The counselor and the veteran both choose from these, so their words are sometimes the same.
const wordings = ["Did duty 0", "Kept it running", "Did a and b (12 months leading others)"]
const diving = "Worked as a diver"

fn Model.change_wording(edit self, edit rng: random.Rng, ann: TestClient, admin: TestClient) {
  (duty, words) = (rng.below(3), wordings[rng.below(3)])
  path = "/me/statements/{duty}/wording"
  match rng.below(12) {
    0 => {
      @statements[duty] = words
      @put_duty(admin, duty)
    }
    1 => expect ann.delete(path).status()
      == if @own_words.swap_remove(duty) is none { 404 } else { 204 }
    2 => @remove_answer(ann, rng.below(2), duty)
    3 => @reword(ann, duty, "Flew as a pilot", is_refused: true)
    4 | 5 => for each_duty in 0..3 { @reword(ann, each_duty, diving, is_refused: @lists_divers) }
    6 | 7 => {
      @lists_divers = not @lists_divers
      body = if @lists_divers { `{"name":"Diver"}` } else { `{"name":"Welder"}` }
      save_entry(admin, "licenses/other", body)
    }
    else => @reword(ann, duty, words, is_refused: false)
  }
}

fn Model.reword(edit self, ann: TestClient, duty: Int, words: Str, is_refused: Bool) {
  reply = reword(ann, words, "{duty}")
  expect reply.status()
    == if not @is_confirmed(duty) { 404 } else if is_refused { 400 } else { 204 }
  if reply.status() == 204 { @own_words[duty] = words }
}

fn Model.is_confirmed(self, duty: Int) -> Bool {
  @confirmed.has((0, duty)) or @confirmed.has((1, duty))
}

fn Model.is_withheld(self, duty: Int) -> Bool {
  @is_confirmed(duty) and @lists_divers and @own_words.get(duty) == diving
}

fn Model.check_own_words(self, ann: TestClient) {
  for duty in 0..3 {
    reply = ann.get("/me/statements/{duty}/wording")
    if @own_words.get(duty) is some(words) {
      expect reply.body == json.object().put("words", words).finish()
    } else {
      expect reply.status() == 404
    }

    if @is_withheld(duty) {
      expect ann.put("/me/statements/{duty}/approval", `{"text":"Any"}`).status() == 404
    }
  }
}

fn drafts(ann: TestClient) -> Map<Int, Text> {
  reply = ann.get("/me/statements")
  texts = column(reply, "items", "text")
  var by_duty = Map<Int, Text>()
  for at, id in column(reply, "items", "duty") {
    by_duty[id.to_int() else panic("a duty's id is its number")] = texts[at]
  }

  by_duty
}

fn Model.take_step(edit self, edit rng: random.Rng, ann: TestClient, admin: TestClient) {
  (posting, duty, first) = (rng.below(2), rng.below(3), rng.below(12))
  match rng.below(10) {
    0 => @answer(ann, posting, duty, none)
    1 => {
      @versions[duty] += 1
      @put_duty(admin, duty)
      @confirmed.retain(((_, other), _) => other != duty)
    }
    2 => {
      @is_licensed = not @is_licensed
      expires = if @is_licensed { "2027-03-01" } else { "2027-02-28" }
      expect ann.put("/me/licenses/l", json.object().put("expires", expires).finish()).status()
        == 204
    }
    3..=5 => if drafts(ann).get(duty) is some(text) {
      @approved[duty] = text
      body = json.object().put("text", text).finish()
      expect ann.put("/me/statements/{duty}/approval", body).status() == 204
    }
    else => @answer(ann, posting, duty, Span {
      first,
      last: first + rng.below(12 - first),
      level: rng.below(4),
    })
  }
}

fn Model.check_skills(self, ann: TestClient) {
  var shown = List<(Text, Text, Int, Text)>(), expected = List<(Text, Text, Int, Text)>()
  reply = ann.get("/me/skills")
  for i in 0..reply.int_at("items.size") {
    for j in 0..reply.int_at("items.{i}.experience.size") {
      at = "items.{i}.experience.{j}"
      shown.push(
        (
          reply.text_at("items.{i}.id"),
          reply.text_at("{at}.at_least"),
          reply.int_at("{at}.months"),
          reply.text_at("{at}.last"),
        )
      )
    }
  }

  for skill in ["a", "b"] {
    for level, name in ladder {
      months = @skill_months(skill, level)
      if months.last() is some(last) { expected.push((skill, name, months.size, month_name(last))) }
    }
  }

  expect shown.sorted() == expected.sorted()
}

// This takes five months of supervised work or better, the last of them in September 2023 or later.
const occupation = `{"name":"N","licenses":["l"],`
  + `"skills":[{"skill":"a","months":5,"independence":"supervised","within_months":42}]}`

fn Model.check_occupation(self, ann: TestClient) {
  months = @skill_months("a", 1)
  is_met = months.size >= 5 and months.any(month => month >= 8)
  reply = ann.get("/me/occupations/o")
  expect reply.json_at("met_by_experience") == if is_met { `["a"]` } else { "[]" }
  expect reply.int_at("missing_skills.size") == if is_met { 0 } else { 1 }
  expect reply.json_at("missing_licenses") == if @is_licensed { "[]" } else { `["l"]` }
  expect reply.json_at("is_qualified") == "{is_met and @is_licensed}"
}

fn Model.check_resume(self, ann: TestClient) {
  current = drafts(ann)
  for duty in 0..3 {
    count = @months((other, _) => other == duty).size
    expect current.has(duty) == (count > 0 and not @is_withheld(duty))
    if current.has(duty) {
      words = @own_words.get(duty) else @statements[duty]
      expect current[duty].starts_with("{words} ({count} month")
    }
  }

  listed = ann.get("/me/statements")
  withheld = [0, 1, 2].filter(duty => @is_withheld(duty)).map(duty => "{duty}")
  expect listed.json_at("withheld") == json.encode(withheld)
  for at, duty in current.keys() {
    expect listed.json_at("items.{at}.is_own") == "{@own_words.has(duty)}"
    expect listed.json_at("items.{at}.is_approved") == "{@approved.get(duty) == current[duty]}"
  }

  kept = current.filter((duty, text) => @approved.get(duty) == text)
  reply = ann.get("/me/resume")
  skills = json.decode<List<Text>>(reply.json_at("skills"))
  expect column(reply, "statements", "text").sorted() == kept.values().sorted()
  expect skills.sorted() == Set.of(kept.keys().flat_map(duty => duty_skills[duty])).keys().sorted()
  expect reply.int_at("licenses.size") == if @is_licensed { 1 } else { 0 }
}

test "skills, standing and the résumé agree with a plain model" (seed: u64) {
  set_time_limit(5m)
  with_server(() => {
    (admin, ann) = (logged_in("admin"), signed_up("ann"))
    save_entries(admin, [
      ("specialties/army-91b", `{"name":"N"}`),
      ("skills/a", `{"name":"a"}`),
      ("skills/b", `{"name":"b"}`),
      ("licenses/l", `{"name":"Pilot"}`),
      ("occupations/o", occupation),
    ])

    // The two postings cover the same months.
    var rng = random.new(seed), model = Model { postings: [add_posting(ann), add_posting(ann)] }
    for duty in 0..3 { model.put_duty(admin, duty) }
    for _ in 0..25 {
      model.take_step(edit rng, ann, admin)
      if rng.below(4) > 0 { model.change_wording(edit rng, ann, admin) }
      model.check_skills(ann)
      model.check_occupation(ann)
      model.check_resume(ann)
      model.check_own_words(ann)
    }
  })
}
