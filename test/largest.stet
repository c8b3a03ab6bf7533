// Runs the built server with a full profile, and a catalog that's as tangled as the limits allow.
// It loads 500 entries of each kind. Set ENTRIES=5000 for the limit, which takes minutes to load.
import exec
import json
import random
import settings
import web

// Starts the server, and waits until it says that it's ready.
fn start() -> exec.Child {
  program = settings.program("PROGRAM") else panic("PROGRAM isn't set")
  options = exec.Start {
    output: :pipe,
    settings: [
      exec.EnvVar { name: "ADMIN_NAME", value: "admin" },
      exec.EnvVar { name: "ADMIN_PASSWORD", value: "a long password" },
    ],
    overrides: exec.any_environment(),
  }

  :started(server) = exec.start(program, options) else panic("the server didn't start")
  if Exec.stream(server, :output)?.next() is none { panic("the server didn't start") }
  server
}

fn enter(route: Str, name: Str) -> web.Client {
  url = settings.url("URL") else panic("URL isn't set")
  var api = web.Client { site: web.site(url) }
  login = json.object().put("name", name).put("password", "a long password").finish()
  token = api.post_json<json.Tree>("/{route}", login).at("token").text()
  api.auth = web.bearer_from_secret(token, url)
  api
}

fn put(api: web.Client, path: Url, body: Str) {
  _ = api.request(path, web.Request { method: "PUT", body: :bytes("application/json", body.bytes) })
}

// A text of exactly this size, made of many short words.
fn padded(start: Str, size: Size) -> Text { "{start}{" word".repeat(size)}".first_bytes(size) }

fn ids(first: Int, count: Size) -> List<Text> { List.filled_by(count, i => "{first + i}") }

// Drawing from a small pool makes duties, courses and occupations overlap as much as they can.
fn some_ids(edit rng: random.Rng, count: Size, pool: Size) -> List<Text> {
  var all = ids(0, pool)
  rng.shuffle(edit all)
  all.first_items(count)
}

data Condition is json.Json { skill: Text, months: Int, within_months: Int }

// Twenty conditions, of which the veteran meets the last `met_count`.
fn conditions(edit rng: random.Rng, met_count: Int) -> List<Condition> {
  List.filled_by(20, skill => Condition {
    skill: "{skill}",
    months: if skill >= 20 - met_count { 1 + rng.below(126) } else { 127 + rng.below(1_000) },
    within_months: 1_200 - rng.below(600),
  })
}

fn load_catalog(admin: web.Client, count: Int) {
  var rng = random.new(1)
  name = padded("Name", 120)
  for i in 0..count {
    put(admin, "/catalog/specialties/{i}", json.object().put("name", name).finish())
    put(admin, "/catalog/skills/{i}", json.object().put("name", name).finish())
  }

  duty = json.object()
    .put("question", padded("Did you", 300))
    .put("statement", padded("Did", 300))
    .put("specialties", ids(0, 200))
    .put("skills", ids(0, 20))
    .finish()

  for i in 0..count { put(admin, "/catalog/duties/{i}", duty) }
  for i in 0..count {
    titles = List.filled_by(6, alias => padded("Permit {i} {alias}", 114) + " (PWW)")
    put(
      admin,
      "/catalog/licenses/{i}",
      json.object().put("name", titles[0]).put("aliases", titles[1..]).finish(),
    )
  }

  put(admin, "/catalog/duties/0", duty)  // This time it's checked against every license.

  // The first half of the courses are one long chain, which each of the others needs. The first
  // that the veteran hasn't finished is waived, and only the very last is closed.
  for i in 0..count {
    chain_end = min(i, count / 2)
    course = json.object()
      .put("name", name)
      .put("hours", 100_000 - rng.below(1_000))
      .put("teaches", some_ids(edit rng, if i < count / 2 { 0 } else { 20 }, 100))
      .put("prepares_for", some_ids(edit rng, if i < count / 2 { 0 } else { 10 }, 200))
      .put("prerequisites", ids(max(chain_end - 10, 0), min(chain_end, 10)))
      .put("requires", conditions(edit rng, if i == count - 1 { 19 } else { 20 }))
      .put("waived_by", conditions(edit rng, if i == count / 10 { 1 } else { 0 }))

    put(admin, "/catalog/courses/{i}", course.finish())
  }

  for i in 0..count {
    skills = some_ids(edit rng, 30, 35)
      .map(skill => Requirement { skill, months: 1_200, accepts_training: true })
    job = json.object()
      .put("name", name)
      .put("skills", skills)
      .put("licenses", ids(100 + rng.below(90), 10))
    put(admin, "/catalog/occupations/{i}", job.finish())
  }
}

data Requirement is json.Json { skill: Text, months: Int, accepts_training: Bool }
data Stint is json.Json { from: Text, to: Text, independence: Text }

fn fill_profile(veteran: web.Client, count: Int) {
  stints = List.filled_by(10, i => Stint {
    from: "{2010 + i}-01",
    to: "{2011 + i}-06",
    independence: "led",
  })

  answer = json.object().put("question", padded("Did you", 300)).put("performed", stints).finish()
  posting = json.object()
    .put("title", padded("Title", 120))
    .put("specialty", "199")
    .put("from", "1900-01")
    .finish()
  for i in 0..50 {
    id = veteran.post_json<json.Tree>("/me/postings", posting).at("id").text()
    for j in 0..20 {
      put(veteran, "/me/postings/{id}/answers/{(i * 20 + j) % count}", answer)
    }
  }

  for i in 0..100 { put(veteran, "/me/licenses/{i}", `{}`) }
  for i in 0..count / 10 { put(veteran, "/me/courses/{i}", `{"finished":"2020-01"}`) }

  // The check of wording looks up each of these 150 words, and each could start a license's title.
  wording = json.object().put("words", "p ".repeat(150)).finish()
  for i in 0..min(count, 1_000) { put(veteran, "/me/statements/{i}/wording", wording) }
  for draft in timed_get(veteran, "statements").at("items").items() {
    approval = json.object().put("text", draft.at("text").text()).finish()
    put(veteran, "/me/statements/{draft.at("duty").text()}/approval", approval)
  }
}

fn timed_get(veteran: web.Client, route: Str, id: Int? = none) -> json.Tree {
  path: Url = if id is some(it) { "/me/{route}/{it}" } else { "/me/{route}?limit=200" }
  began = Clock.monotonic()
  reply = veteran.get_json<json.Tree>(path)
  Console.print("{route}: {Clock.monotonic() - began}")
  reply
}

fn check_replies(veteran: web.Client, count: Int) {
  for route in ["postings", "answers", "licenses", "courses"] { _ = timed_get(veteran, route) }
  if timed_get(veteran, "questions").at("remaining").int() != count {
    panic("a duty isn't asked about")
  }

  months =
    timed_get(veteran, "skills").at("items").item(0).at("experience").item(0).at("months").int()
  if months != 126 { panic("January 2010 to June 2020 is 126 months") }

  listed = timed_get(veteran, "shortlist")
  steps = listed.at("occupations").item(9).at("route").at("courses").items().count()
  if steps <= count / 2 - count / 10 { panic("a route leaves out some of the chain") }

  open = timed_get(veteran, "training", count - 2)
  if open.at("route").items().count() != count / 2 - count / 10
      or open.at("waived").items().count() != 1 {
    panic("the way to a course isn't the chain, less the course that's waived")
  }

  if timed_get(veteran, "training", count - 1).at("blocked_by").items().count() != 1 {
    panic("the last course isn't blocked by itself alone")
  }

  drafts = timed_get(veteran, "statements")
  for draft in drafts.at("items").items() {
    if not draft.at("is_own").bool() { panic("a veteran's own words are lost") }
  }

  statements = timed_get(veteran, "resume").at("statements").items().count()
  if statements != min(count, 1_000) { panic("an approved statement is missing") }

  if veteran.get_json<json.Tree>("/me/statements/0/wording").at("words").text().size != 300 {
    panic("a veteran's own words aren't read back whole")
  }

  _ = veteran.request("/me/statements/0/wording", web.Request { method: "DELETE" })
  if timed_get(veteran, "resume").at("statements").items().count() != statements - 1 {
    panic("words that were deleted are still on the résumé")
  }
}

fn main() {
  count = (Env.get("ENTRIES") else "500").to_int() else panic("ENTRIES isn't a number")
  var server = start()
  load_catalog(enter("login", "admin"), count)
  veteran = enter("join", "ann")
  fill_profile(veteran, count)

  // It's all really on the disk.
  _ = exec.stop(server, :kill, 0s)
  server = start()
  check_replies(veteran, count)
  if exec.stop(server, :term, 10s) is not :exited(0) { panic("the server didn't stop cleanly") }
}
