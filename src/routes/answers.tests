import server/scenarios
import /src/scenes { signed_up, with_sample_catalog }
import /src/steps { add_posting, answer_json }

with scenarios

test "an answer is saved, replaced and withdrawn, by its owner alone" {
  with_sample_catalog(() => {
    (ann, bo) = (signed_up("ann"), signed_up("bo"))
    path = "{add_posting(ann)}/answers/engines"
    expect bo.put(path, answer_json()).status() == 404
    expect ann.put(path, answer_json()).status() == 200
    expect ann.put(path, answer_json().replace(`"independent"`, `"led"`)).status() == 200
    saved = ann.get("/me/answers")
    expect saved.int_at("items.size") == 1
    expect saved.text_at("items.0.performed.0.independence") == "led"
    expect bo.delete(path).status() == 404
    expect ann.delete(path).status() == 204
    expect ann.delete(path).status() == 404
  })
}

test "an answer has to be to the duty's own question, with its months in order" {
  with_sample_catalog(() => {
    ann = signed_up("ann")
    answers = "{add_posting(ann)}/answers"
    expect ann.put("{answers}/recovery", answer_json()).status() == 409
    expect ann.put("{answers}/nothing", answer_json()).status() == 404
    expect ann.put("{answers}/engines", answer_json(to: "2020-12")).status() == 400
  })
}

test "the interview moves on as its questions are answered" {
  with_sample_catalog(() => {
    ann = signed_up("ann")
    _ = add_posting(ann)
    for done, duty in ["engines", "recovery", "property"] {
      asked = ann.get("/me/questions?limit=1")
      expect asked.int_at("items.size") == 1 and asked.int_at("remaining") == 3 - done
      expect asked.text_at("items.0.duty") == duty
      denial = SentAnswer { question: asked.text_at("items.0.question"), performed: [] }
      path = "/me/postings/{asked.text_at("items.0.postings.0")}/answers/{duty}"
      expect ann.put(path, json.encode(denial)).status() == 200
    }

    expect ann.get("/me/questions").int_at("remaining") == 0
  })
}
