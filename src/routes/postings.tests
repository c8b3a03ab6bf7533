import server/scenarios
import /src/scenes { signed_up, with_sample_catalog }
import /src/steps { add_posting }

with scenarios

test "a veteran adds, corrects and removes a posting, and nobody else can" {
  with_sample_catalog(() => {
    (ann, bo) = (signed_up("ann"), signed_up("bo"))
    path = add_posting(ann)
    ongoing = `{"title":"Clerk","from":"2027-03"}`
    expect bo.get("/me/postings").int_at("items.size") == 0
    expect bo.put(path, ongoing).status() == 404 and bo.delete(path).status() == 404
    expect ann.get("/me/postings").text_at("items.0.to") == "2023-12"
    expect ann.put(path, ongoing).status() == 200
    expect ann.get("/me/postings").text_at("items.0.title") == "Clerk"
    expect ann.delete(path).status() == 204
    expect ann.get("/me/postings").int_at("items.size") == 0
  })
}

test "a posting needs possible dates and a listed specialty" {
  with_sample_catalog(() => {
    ann = signed_up("ann")
    for body in [
      `{"title":"T","from":"2020-02","to":"2020-01"}`,
      `{"title":"T","from":"2020-13"}`,
      `{"title":"T","from":"0220-01"}`,
      `{"title":"T","from":"2027-04"}`,
      `{"title":"T","from":"2020-01","specialty":"army-19b"}`,
    ] {
      expect ann.post("/me/postings", body).status() == 400
    }
  })
}
