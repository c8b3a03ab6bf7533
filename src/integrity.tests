// The proofs say that no bad edit is accepted. This also checks that no good one is refused.
import error
import json
import random
import ./catalog { Entry }
import ./entries { Course, Duty, Occupation, Skill, Specialty }
import ./fixtures { put_entry, teachable, work_in }

// An entry as the model sees it: its words, and the paths of the entries that it refers to.
data Plain { words: Text, refers_to: List<Text> }

const ids = ["a", "b", "c"]
const titles = ["Medic", "Pilot"]
const phrases = ["Welding", "Driving", "Medic work", "Pilot work", "Relicensed work"]

// The fields that hold ids in each kind of entry, with the kind that each refers to.
fn references(kind: Str) -> List<(Str, Str)> {
  match kind {
    "duties" => [("specialties", "specialties"), ("skills", "skills")]
    "courses" => [("teaches", "skills"), ("prepares_for", "licenses"), ("prerequisites", "courses")]
    "occupations" => [("licenses", "licenses")]
    else => []
  }
}

// Returns an entry's JSON, and the same entry for the model.
fn draw_entry(edit rng: random.Rng, kind: Str) -> (Text, Plain) {
  words = if kind == "licenses" { titles[rng.below(2)] } else { phrases[rng.below(5)] }
  var refers_to = List<Text>()
  var body = match kind {
    "licenses" if rng.below(2) == 0 => json.object().put("name", "N").put("aliases", [words])
    "duties" => json.object().put("question", "Q?").put("statement", words)
    "courses" => json.object().put("name", words).put("hours", 1)
    else => json.object().put("name", words)
  }

  for (field, other_kind) in references(kind) {
    chosen = ids.filter(_ => rng.below(4) == 0)
    body = body.put(field, chosen)
    refers_to += chosen.map(id => "{other_kind}/{id}")
  }

  if kind == "courses" {
    for field in ["requires", "waived_by"] {
      (skills, licenses) = (ids.filter(_ => rng.below(8) == 0), ids.filter(_ => rng.below(8) == 0))
      conditions = skills.map(id => work_in(SkillId(id)))
        + licenses.map(id => Condition.license(LicenseId(id)))
      body = body.put(field, conditions)
      refers_to += skills.map(id => "skills/{id}") + licenses.map(id => "licenses/{id}")
    }
  }

  if kind == "occupations" {
    skill = ids[rng.below(3)]
    body = body.put("skills", [teachable(SkillId(skill))])
    refers_to.push("skills/{skill}")
  }

  (body.finish(), Plain { words, refers_to })
}

fn remove_entry(edit catalog: Catalog, kind: Str, id: Str) {
  match kind {
    "specialties" => Specialty.remove(edit catalog, entries.SpecialtyId(id))
    "skills" => Skill.remove(edit catalog, SkillId(id))
    "licenses" => License.remove(edit catalog, LicenseId(id))
    "duties" => Duty.remove(edit catalog, DutyId(id))
    "courses" => Course.remove(edit catalog, CourseId(id))
    else => Occupation.remove(edit catalog, OccupationId(id))
  }
}

fn obeys_rules(model: Map<Text, Plain>) -> Bool {
  // An entry is settled once all that it refers to is, so a missing one or a cycle leaves some out.
  var settled = Set<Text>()
  for _ in 0..model.size {
    for path, entry in model {
      if entry.refers_to.all(other => settled.has(other)) { settled.add(path) }
    }
  }

  licenses = model.filter((path, _) => path.starts_with("licenses/"))
  settled.size == model.size and model.all((path, entry) => {
    names_license = entry.words == "Relicensed work"
      or licenses.any((_, license) => entry.words == "{license.words} work")
    not (names_license and (path.starts_with("skills/") or path.starts_with("duties/")))
  })
}

test "an edit is accepted exactly if the catalog would then obey its rules" (seed: u64) {
  kinds = ["specialties", "skills", "licenses", "duties", "courses", "occupations"]
  var rng = random.new(seed), catalog = Catalog(), model = Map<Text, Plain>()
  for _ in 0..120 {
    (kind, id) = (kinds[rng.below(6)], ids[rng.below(3)])
    var edited = copy model
    is_accepted = {
      if rng.below(4) == 0 {
        _ = edited.swap_remove("{kind}/{id}")
        remove_entry(edit catalog, kind, id)
      } else {
        (body, entry) = draw_entry(edit rng, kind)
        edited["{kind}/{id}"] = entry
        put_entry(edit catalog, "{kind}/{id}", body)
      }

      true
    } catch error.Error { .. } {
      false
    }

    expect is_accepted == obeys_rules(edited)
    if is_accepted { model = edited }
  }
}
