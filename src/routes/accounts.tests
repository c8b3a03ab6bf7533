import json
import server/scenarios { anonymous, day, wait }
import /src/scenes { logged_in, signed_up, with_ann, with_server }
import /src/steps { approve_own_words, finish }

with scenarios

test "a counselor may edit the catalog from their appointment to their dismissal" {
  with_server(() => {
    (admin, cal, skill) = (logged_in("admin"), signed_up("cal"), `{"name":"Welding"}`)
    expect cal.put("/catalog/skills/welding", skill).status() == 403
    expect admin.put("/counselors/cal", "").status() == 204
    expect cal.put("/catalog/skills/welding", skill).status() == 200
    expect admin.delete("/counselors/cal").status() == 204
    expect cal.put("/catalog/skills/welding", skill).status() == 403
  })
}

test "only an admin appoints counselors, and stays an admin" {
  with_server(() => {
    (admin, cal, ann) = (logged_in("admin"), signed_up("cal"), signed_up("ann"))
    expect admin.put("/counselors/cal", "").status() == 204
    expect ann.put("/counselors/ann", "").status() == 403
    expect cal.put("/counselors/ann", "").status() == 403
    expect admin.put("/counselors/nobody", "").status() == 404
    expect admin.delete("/counselors/admin").status() == 403
  })
}

test "an old session needs the password to delete the account" {
  with_server(() => {
    ann = signed_up("ann")
    wait(day)
    expect ann.delete("/me").status() == 403
    expect ann.call("DELETE", "/me", `{"password":"ann password"}`).status() == 204
  })
}

test "a login whose body has no name to read is refused for that" {
  with_server(() => {
    for body in ["\{", "[]", `{"name":"a","name":"b"}`] {
      refusal = anonymous().post("/login", body)
      expect refusal.status() == 400 and refusal.text_at("error") == "bad_name"
    }
  })
}

test "a login by a name of zero-width spaces gets 400" {
  with_server(() => {
    body =
      json.object().put("name", "\u{200b} \u{feff}").put("password", "a long password").finish()
    expect anonymous().post("/login", body).status() == 400
  })
}

test "a veteran who leaves is signed out, and whoever takes the name gets nothing of theirs" {
  with_ann((ann, _) => {
    approve_own_words(ann, "Kept the trucks running")
    expect ann.put("/me/licenses/cdl", `{}`).status() == 204
    finish(ann, "safety")
    expect ann.delete("/me").status() == 204
    expect ann.get("/me/postings").status() == 401

    newcomer = signed_up("ann")
    for list in ["postings", "answers", "licenses", "courses", "statements"] {
      expect newcomer.get("/me/{list}").json_at("items") == "[]"
    }

    expect newcomer.get("/me/statements/engines/wording").status() == 404
  })
}
