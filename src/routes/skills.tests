import server/scenarios
import /src/scenes { signed_up, with_sample_catalog }
import /src/steps { add_posting, answer_json, confirm }

with scenarios

test "overlapping postings count each month once, and a removed one takes its months away" {
  with_sample_catalog(() => {
    ann = signed_up("ann")
    (first, second) = (add_posting(ann), add_posting(ann))
    expect ann.get("/me/skills").body == `{"items":[]}`

    _ = confirm(ann, first)
    earlier = answer_json(from: "2020-07", to: "2021-06").replace("independent", "led")
    expect ann.put("{second}/answers/engines", earlier).status() == 200
    skills = ann.get("/me/skills")
    expect skills.int_at("items.size") == 1
    expect skills.text_at("items.0.name") == "Diesel engine repair"
    expect skills.json_at("items.0.duties") == `["engines"]`
    expect skills.json_at("items.0.experience.0")
      == `{"at_least":"assisted","months":42,"last":"2023-12"}`
    expect skills.json_at("items.0.experience.3")
      == `{"at_least":"led","months":12,"last":"2021-06"}`

    expect ann.delete(first).status() == 204
    expect ann.get("/me/skills").int_at("items.0.experience.0.months") == 12
  })
}
