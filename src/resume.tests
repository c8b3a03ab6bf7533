import bytes
import codec
import ./catalog { Entry }
import ./entries { Duty }
import ./fixtures { answer_duty, mechanic, sample_catalog, stint_of, test_day }
import ./profile { Holding }

test "a statement claims independence only for the months that had it" {
  expect describe([stint_of("2020-01", "2020-01", :assisted)])
    == "1 month as an assistant, most recently in January 2020"
  expect describe([
    stint_of("2020-01", "2020-12", :supervised),
    stint_of("2020-03", "2020-04", :led),
  ]) == "12 months, most recently in December 2020, including 2 leading others"
}

test "an approved statement leaves the résumé when its facts or its words change" {
  var catalog = sample_catalog(), profile = mechanic()
  answer_duty(edit profile, catalog, "engines", [stint_of("2020-01", "2020-12")])
  profile.approve("engines", draft_statements(catalog, profile.answers, profile.own_words)[0].text)
  expect write_resume(catalog, profile, test_day).statements.size == 1

  duty = catalog.duties.get("engines") else panic("it's in the sample")
  match each(0..6) {
    0 => answer_duty(edit profile, catalog, "engines", [stint_of("2020-02", "2020-12")])
    1 => answer_duty(edit profile, catalog, "engines", [])
    2 => Duty.put(edit catalog, "engines", Duty { ..duty, statement: "Designed engines" })
    3 => Duty.put(edit catalog, "engines", Duty { ..duty, question: "Did you design engines?" })
    4 => profile.remove_answer("motor-pool", "engines")
    else => profile.remove_posting("motor-pool")
  }

  expect write_resume(catalog, profile, test_day)
    == Resume { statements: [], skills: [], licenses: [] }
  expect profile.approved.size == profile.answers.size
}

test "a résumé has the skills of its own statements, and of no other duty" {
  catalog = sample_catalog()
  var profile = mechanic()
  for duty in [DutyId("engines"), DutyId("recovery")] {
    answer_duty(edit profile, catalog, duty, [stint_of("2020-01", "2020-12")])
  }

  profile.approve("recovery", draft_statements(catalog, profile.answers, profile.own_words)[1].text)
  expect write_resume(catalog, profile, test_day).skills == ["Heavy vehicle operation"]
}

test "a résumé has only the licenses that are held today" {
  catalog = sample_catalog()
  var profile = mechanic()
  answer_duty(edit profile, catalog, "recovery", [stint_of("2000-01", "2027-03", :led)])
  profile.put_license("cdl", Holding {
    name: "Commercial Driver's License",
    expires: test_day.plus_days(-1),
  })

  profile.put_license("emt", Holding { name: "Emergency Medical Technician", expires: test_day })
  expect write_resume(catalog, profile, test_day).licenses.map(license => license.id) == ["emt"]
}

// A profile as it was stored before there were own words. It confirms `engines` and `recovery`, and
// approves the first.
const older_row = "hpATbCjFa3Sgf6845mCiBIpFinaQrke0Sm1vdG9yLXBvb2yhA2EKuBXjqUcyMDIzLTEyRzIwMjEtMDHA"
  + "lNNYK0RpZCB5b3UgZGlhZ25vc2UgYW5kIHJlcGFpciBkaWVzZWwgZW5naW5lcz9HZW5naW5lc0ptb3Rv"
  + "ci1wb29soQNhCrgV46lHMjAyMy0xMkcyMDIxLTAxwJTTWCxEaWQgeW91IGRyaXZlIGEgd3JlY2tlciB0"
  + "byByZWNvdmVyIHZlaGljbGVzP0hyZWNvdmVyeWJKbW90b3ItcG9vbIRhCrgVbC3tqkcyMDI3LTAzRzIw"
  + "MDAtMDFJQSBwb3N0aW5nSGFybXktOTFiYkdlbmdpbmVzWGdEaWFnbm9zZWQgYW5kIHJlcGFpcmVkIGRp"
  + "ZXNlbCBlbmdpbmVzICgzNiBtb250aHMgd29ya2luZyBpbmRlcGVuZGVudGx5LCBtb3N0IHJlY2VudGx5"
  + "IGluIERlY2VtYmVyIDIwMjMpYGA="

test "a record from before own words keeps its drafts and approvals" {
  cell = codec.from_base64(older_row) else panic("that's base64")
  profile = bytes.read_row<Profile>(cell) else panic("an older record can't be read")
  expect profile.own_words.is_empty()

  drafts = draft_statements(sample_catalog(), profile.answers, profile.own_words)
  facts = "(36 months working independently, most recently in December 2023)"
  expect drafts.map(draft => (Text(draft.text), is_approved(profile, draft))) == [
    ("Diagnosed and repaired diesel engines {facts}", true),
    ("Drove heavy tow trucks to recover disabled vehicles {facts}", false),
  ]
}
