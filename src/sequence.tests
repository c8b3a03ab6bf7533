import ./fixtures { put_entry, sample_catalog }

fn route_to(wanted: [CourseId], passed: [CourseId] = []) -> Text {
  var catalog = sample_catalog()
  put_entry(
    edit catalog,
    "courses/capstone",
    `{"name":"N","hours":1,"prerequisites":["circuits","fluid-power"]}`,
  )
  with_prerequisites(catalog, Set.of(passed), wanted).map(id => Text(id)).join(" ")
}

test "prerequisites come first, however deep, and a shared one comes once" {
  expect route_to([]) == ""
  expect route_to(["capstone"]) == "safety circuits fluid-power capstone"
  expect route_to(["circuits", "safety", "circuits"]) == "safety circuits"
}

test "a passed course isn't taken again, and nor is what led to it" {
  expect route_to(["capstone"], passed: ["safety"]) == "circuits fluid-power capstone"
  expect route_to(["capstone"], passed: ["circuits"]) == "safety fluid-power capstone"
  expect route_to(["capstone"], passed: ["circuits", "fluid-power"]) == "capstone"
}

test "a finished course that's wanted again comes before what builds on it" {
  expect route_to(["circuits", "safety"], passed: ["safety"]) == "safety circuits"
}
