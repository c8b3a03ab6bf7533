// Text that has only spaces and invisible characters.
import json
import server/scenarios { TestClient }
import ./rewording { reword, with_ann }
import ./scenes { logged_in }

with scenarios

// Sends the text as own words, a skill's name and a posting's title.
fn replies_to(ann: TestClient, admin: TestClient, text: Str) -> List<(Int, Text)> {
  replies = [
    reword(ann, text),
    admin.put("/catalog/skills/new", json.object().put("name", text).finish()),
    ann.post("/me/postings", json.object().put("title", text).put("from", "2020-01").finish()),
  ]

  replies.map(reply => (reply.status(), Text(reply.body)))
}

test "invisible text gets the same 400 as spaces do" {
  with_ann((ann, _) => {
    admin = logged_in("admin")
    refusals = replies_to(ann, admin, "   ")
    expect refusals.all(((status, _)) => status == 400)
    invisible: List<Text> = ["\u{200b}", "\u{feff}", "\u{2060}", "\u{3164}"]
    for text in invisible + [invisible.join(" ")] {
      expect replies_to(ann, admin, text) == refusals
    }

    expect reword(ann, "Fixed trucks\u{200b}").status() == 204
  })
}
