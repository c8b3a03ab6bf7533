import server/scenarios
import /src/scenes { add_posting, engines_answer, signed_up, with_sample_catalog }

with scenarios

test "an answer is saved, replaced and withdrawn, by its owner alone" {
  with_sample_catalog(() => {
    (ann, bo) = (signed_up("ann"), signed_up("bo"))
    path = "{add_posting(ann)}/answers/engines"
    expect bo.put(path, engines_answer).status() == 404
    expect ann.put(path, engines_answer).status() == 200
    expect ann.put(path, engines_answer.replace(`"independent"`, `"led"`)).status() == 200
    saved = ann.get("/me/answers")
    expect saved.int_at("items.size") == 1
    expect saved.text_at("items.0.performed.0.independence") == "led"
    expect bo.delete(path).status() == 404
    expect ann.delete(path).status() == 204
    expect ann.delete(path).status() == 404
  })
}

test "an answer has to be to the duty's own question, with its months in order" {
  with_sample_catalog(() => {
    ann = signed_up("ann")
    answers = "{add_posting(ann)}/answers"
    expect ann.put("{answers}/recovery", engines_answer).status() == 409
    expect ann.put("{answers}/nothing", engines_answer).status() == 404
    expect ann.put("{answers}/engines", engines_answer.replace("2023-12", "2020-12")).status()
      == 400
  })
}
