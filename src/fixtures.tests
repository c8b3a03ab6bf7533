// Data that several modules' tests share.
import json
import ./catalog { Catalog, Entry }
import ./entries {
  Course, CourseId, Duty, DutyId, License, LicenseId, Occupation, OccupationId, Skill, SkillId,
  Specialty, SpecialtyId,
}

const sample: [u8] = embed "../sample/catalog.txt"

// Each entry's path under /catalog/, and its JSON.
pub fn sample_entries() -> List<(Text, Text)> {
  sample.utf8_lossy().lines().map(line => {
    (path, body) = line.cut(' ')
    (Text(path), Text(body else panic("each line has a path and a body")))
  })
}

pub fn sample_catalog() -> Catalog {
  var catalog = Catalog()
  for (path, body) in sample_entries() { put_entry(edit catalog, path, body) }
  catalog
}

pub fn put_entry(edit catalog: Catalog, path: Str, body: Str) {
  match path.split('/').list() {
    ["specialties", id] =>
      Specialty.put(edit catalog, SpecialtyId(id), json.decode<Specialty>(body))
    ["skills", id] => Skill.put(edit catalog, SkillId(id), json.decode<Skill>(body))
    ["licenses", id] => License.put(edit catalog, LicenseId(id), json.decode<License>(body))
    ["duties", id] => Duty.put(edit catalog, DutyId(id), json.decode<Duty>(body))
    ["courses", id] => Course.put(edit catalog, CourseId(id), json.decode<Course>(body))
    ["occupations", id] =>
      Occupation.put(edit catalog, OccupationId(id), json.decode<Occupation>(body))
    else => panic("that isn't an entry's path")
  }
}
