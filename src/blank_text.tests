// Text that has only spaces and invisible characters.
import json
import random
import unicode
import server/scenarios { TestClient, anonymous }
import ./fixtures { sample_entries }
import ./scenes { logged_in, with_ann, with_server }
import ./steps {
  answer_json, approval_json, engines_statement, mechanic_posting, name_json, reword,
}

with scenarios

// Sends the text as own words, a skill's name and a posting's title.
fn replies_to(ann: TestClient, admin: TestClient, text: Str) -> List<(Int, Text)> {
  replies = [
    reword(ann, text),
    admin.put("/catalog/skills/new", name_json(text)),
    ann.post("/me/postings", json.object().put("title", text).put("from", "2020-01").finish()),
  ]

  replies.map(reply => (reply.status(), Text(reply.body)))
}

test "invisible text gets the same 400 as spaces do" {
  with_ann((ann, _) => {
    admin = logged_in("admin")
    refusals = replies_to(ann, admin, "   ")
    expect refusals.all(((status, _)) => status == 400)
    invisible: List<Text> = ["\u{200b}", "\u{feff}", "\u{2060}", "\u{3164}"]
    for text in invisible + [invisible.join(" ")] {
      expect replies_to(ann, admin, text) == refusals
    }

    expect reword(ann, "Fixed trucks\u{200b}").status() == 204
  })
}

// Up to three of Unicode's default ignorable characters, perhaps with spaces.
fn draw_invisible(edit rng: random.Rng) -> Text {
  ranges = unicode.property_ranges("Default_Ignorable_Code_Point") else panic("that's a property")
  var text = ""
  for _ in 0..=rng.below(3) {
    at = 2 * rng.below(ranges.size / 2)
    code = ranges[at] + rng.below(ranges[at + 1] - ranges[at] + 1)
    text.push_char(Char.of(u32(code)) else panic("that's a character"))
    text.add(["", "", " ", "\u{a0}"][rng.below(4)])
  }

  text
}

// Puts spaces, and then invisible text, in place of each string that's a value in the body.
fn compare_with_spaces(
  edit rng: random.Rng,
  client: TestClient,
  method: Str,
  path: Str,
  body: Str,
) {
  pieces = body.split('"').map(piece => Text(piece))
  for at in 1..pieces.size by 2 {
    if pieces[at + 1].starts_with(":") { continue }
    replies = [Text("   "), draw_invisible(edit rng)].map(text => {
      sent = (pieces[..at] + [text] + pieces[at + 1..]).join("\"")
      if method == "POST" { client.post(path, sent) } else { client.put(path, sent) }
    })

    expect (replies[1].status(), replies[1].body) == (replies[0].status(), replies[0].body)
  }
}

test "in every text of every request, invisible characters are the same as spaces" (seed: u64) {
  set_time_limit(5m)
  with_ann((ann, answer_path) => {
    var rng = random.new(seed)
    admin = logged_in("admin")
    for (path, body) in sample_entries() {
      compare_with_spaces(edit rng, admin, "PUT", "/catalog/{path}", body)
    }

    for (method, path, body) in [
      ("POST", "/me/postings", mechanic_posting),
      ("PUT", answer_path.trim_suffix("/answers/engines"), mechanic_posting),
      ("PUT", answer_path, answer_json()),
      ("PUT", "/me/licenses/cdl", `{"expires":"2030-01-01"}`),
      ("PUT", "/me/courses/cpr", `{"finished":"2020-01"}`),
      ("PUT", "/me/statements/engines/wording", `{"words":"Fixed trucks"}`),
      ("PUT", "/me/statements/recovery/wording", `{"words":"Towed trucks"}`),
      ("PUT", "/me/statements/engines/approval", approval_json(engines_statement)),
    ] {
      compare_with_spaces(edit rng, ann, method, path, body)
    }
  })
}

test "an invisible name gets the same 400 as spaces do, to join or to log in" (seed: u64) {
  with_server(() => {
    var rng = random.new(seed)
    for path in ["/join", "/login"] {
      replies = [Text("   "), draw_invisible(edit rng)].map(name => {
        body = json.object().put("name", name).put("password", "a long password").finish()
        anonymous().post(path, body)
      })

      expect replies.all(reply => reply.status() == 400) and replies[1].body == replies[0].body
    }
  })
}
