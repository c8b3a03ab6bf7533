import random
import ./fixtures { draw_text, put_entry, sample_catalog }
import ./text_types { Name, SentName }

test "a course or an occupation can't require what isn't listed" {
  (path, body) = each(
    ("courses/new", `{"name":"N","hours":1,"teaches":["nothing"]}`),
    ("courses/new", `{"name":"N","hours":1,"prepares_for":["nothing"]}`),
    ("courses/new", `{"name":"N","hours":1,"prerequisites":["new"]}`),
    ("occupations/new", `{"name":"N","skills":[{"skill":"nothing"}]}`),
    ("occupations/new", `{"name":"N","skills":[{"skill":"diesel"}],"licenses":["nothing"]}`),
  )

  var catalog = sample_catalog()
  expect put_entry(edit catalog, path, body) fails error.Error { status: 400, .. }
}

test "a course can't come before itself" {
  var catalog = sample_catalog()
  put_entry(edit catalog, "courses/advanced", `{"name":"N","hours":1,"prerequisites":["circuits"]}`)
  prerequisite: CourseId = each("safety", "circuits", "advanced")
  safety = Course { name: "Safety", hours: 1, prerequisites: ["cpr", prerequisite] }
  expect Course.put(edit catalog, "safety", safety) fails error.Error { status: 409, .. }
  expect Course.put(edit catalog, "safety", Course { ..safety, prerequisites: ["cpr"] }) succeeds
}

test "what a course or an occupation refers to stays" {
  var catalog = sample_catalog()
  expect Course.remove(edit catalog, "cpr") fails error.Error { status: 409, .. }

  // Either of these two is enough to keep the skill and the license.
  Duty.remove(edit catalog, "recovery")
  if each(true, false) {
    Course.remove(edit catalog, "cdl-prep")
  } else {
    Occupation.remove(edit catalog, "truck-driver")
  }

  expect Skill.remove(edit catalog, "driving") fails error.Error { status: 409, .. }
  expect License.remove(edit catalog, "cdl") fails error.Error { status: 409, .. }
}

test "a full catalog can still be edited" {
  var catalog = Catalog()
  for i in 0..max_entries {
    Specialty.put(edit catalog, SpecialtyId("{i}"), Specialty { name: "N" })
  }

  expect Specialty.put(edit catalog, "more", Specialty { name: "N" }) fails error.Error {
    status: 409,
    ..,
  }

  expect Specialty.put(edit catalog, "0", Specialty { name: "M" }) succeeds
}

test "wording that was saved before it was refused is found, and can be mended" {
  var catalog = sample_catalog()
  expect catalog.misworded_entries().is_empty()
  duty = Duty { question: "Q?", statement: "Recertified as medic", specialties: [], skills: [] }
  catalog.skills.put("diesel", Skill { name: "Relicensing" })
  catalog.duties.put("medic", duty)
  expect catalog.misworded_entries() == ["skills/diesel", "duties/medic"]

  Skill.put(edit catalog, "diesel", Skill { name: "Diesel repair" })
  Duty.put(edit catalog, "medic", Duty { ..duty, statement: "Treated casualties" })
  expect catalog.misworded_entries().is_empty()
}

test "saved wording that names a listed license is found too" {
  var catalog = sample_catalog()
  put_entry(edit catalog, "skills/flying", `{"name":"Flight paramedic care"}`)
  put_entry(
    edit catalog,
    "duties/fly",
    `{"question":"Q?","statement":"Was an FP","specialties":[],"skills":[]}`,
  )
  catalog.licenses.put("fp", License { name: "Flight Paramedic (FP)" })
  expect catalog.misworded_entries() == ["skills/flying", "duties/fly"]
}

test "experience can't be worded as a listed license that's written another usual way" {
  (name, statement) = each(
    ("Advanced Flight Paramedic (AFP)", "Served as an advanced flight paramedic"),
    ("Advanced Flight Paramedic (AFP)", "Served as an AFP"),
    ("Airframe & Powerplant Mechanic", "Served as an airframe and powerplant mechanic"),
  )

  var catalog = sample_catalog()
  License.put(edit catalog, "new", License { name })
  duty = Duty { question: "Q?", statement, specialties: [], skills: [] }
  expect Duty.put(edit catalog, "new", duty) fails error.Error { status: 400, .. }
}

test "a certificate such as A+ doesn't rule out the plain word" {
  var catalog = sample_catalog()
  put_entry(edit catalog, "licenses/a-plus", `{"name":"CompTIA A+","aliases":["A+"]}`)
  put_entry(edit catalog, "licenses/security", `{"name":"Security+"}`)
  statement = each("Drove a truck", "Served as driver", "Provided base security")
  duty = Duty { question: "Q?", statement, specialties: [], skills: [] }
  expect Duty.put(edit catalog, "new", duty) succeeds
}

// Saves an entry as a version with a weaker check of wording could have.
pub fn put_unchecked(edit catalog: Catalog, kind: Str, id: Str, body: [u8]) {
  match kind {
    "skills" => catalog.skills.put(SkillId(id), json.decode<Skill>(body))
    "licenses" => catalog.licenses.put(LicenseId(id), json.decode<License>(body))
    "duties" => catalog.duties.put(DutyId(id), json.decode<Duty>(body))
    else => panic("that kind's wording isn't checked")
  }
}

test "`refuses` says whether a text would be refused, as licenses come and go" (seed: u64) {
  var rng = random.new(seed), catalog = Catalog()
  for _ in 0..10 {
    id = LicenseId("{rng.below(3)}")
    (name, alias) = (Name.of(draw_text(edit rng, 7)), Name.of(draw_text(edit rng, 3)))
    if name is some(full) and alias is some(short) and rng.below(4) > 0 {
      License.put(edit catalog, id, License { name: full, aliases: [short] })
    } else {
      License.remove(edit catalog, id)
    }

    for _ in 0..10 {
      text = draw_text(edit rng, 8) + ["", "", "", " certified"][rng.below(4)]
      is_refused = {
        catalog.check_claims_no_license("name", text)
        SentName.of(text) is none
      } catch _ {
        true
      }

      expect catalog.refuses(text) == is_refused
    }
  }
}
