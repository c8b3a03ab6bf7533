// Data that several modules' tests share.
import json
import random
import time
import ./catalog { Catalog, Entry }
import ./entries {
  Condition, Course, CourseId, Duty, DutyId, Independence, License, LicenseId, Occupation,
  OccupationId, Requirement, Skill, SkillId, Specialty, SpecialtyId,
}
import ./months { Month }
import ./profile { Answer, Posting, PostingId, Profile, Stint }
import ./sent_entries { Sendable, SentOccupation }

const sample: [u8] = embed "../sample/catalog.txt"

// Each entry's path under /catalog/, and its JSON.
pub fn sample_entries() -> List<(Text, Text)> {
  sample.utf8_lossy().lines().map(line => {
    (path, body) = line.cut(' ')
    (Text(path), Text(body else panic("each line has a path and a body")))
  })
}

pub fn sample_catalog() -> Catalog {
  var catalog = Catalog()
  for (path, body) in sample_entries() { put_entry(edit catalog, path, body) }
  catalog
}

pub fn put_entry(edit catalog: Catalog, path: Str, body: Str) {
  match path.split('/').list() {
    ["specialties", id] =>
      Specialty.put(edit catalog, SpecialtyId(id), json.decode<Specialty>(body))
    ["skills", id] => Skill.put(edit catalog, SkillId(id), json.decode<Skill>(body))
    ["licenses", id] => License.put(edit catalog, LicenseId(id), json.decode<License>(body))
    ["duties", id] => Duty.put(edit catalog, DutyId(id), json.decode<Duty>(body))
    ["courses", id] => Course.put(edit catalog, CourseId(id), json.decode<Course>(body))
    ["occupations", id] => Occupation.put(
      edit catalog,
      OccupationId(id),
      Occupation.from_sent(json.decode<SentOccupation>(body)),
    )
    else => panic("that isn't an entry's path")
  }
}

// A requirement that any course in the skill meets.
pub fn teachable(skill: SkillId) -> Requirement { Requirement { skill, accepts_training: true } }

// A condition that any confirmed work in the skill meets.
pub fn work_in(skill: SkillId) -> Condition {
  :work(Requirement { skill, accepts_training: false })
}

// The day on which scenes start, too.
pub const test_day = time.Date { year: 2027, month: 3, day: 1 }
pub const this_month = month("2027-03")

pub fn month(text: Str) -> Month { time.YearMonth.parse(text) else panic("that isn't a month") }

pub fn posting_of(specialty: SpecialtyId, from: Str, to: Str) -> Posting {
  Posting { title: "A posting", specialty, from: month(from), to: month(to) }
}

pub fn stint_of(from: Str, to: Str, independence: Independence = :independent) -> Stint {
  Stint { from: month(from), to: month(to), independence }
}

// A veteran with one posting, who hasn't answered anything yet.
pub fn mechanic() -> Profile {
  var profile = Profile()
  profile.put_posting("motor-pool", posting_of("army-91b", "2000-01", "2027-03"), this_month)
  profile
}

pub fn answer_duty(
  edit profile: Profile,
  catalog: Catalog,
  duty: DutyId,
  performed: [Stint],
  posting: PostingId = "motor-pool",
) {
  question = (catalog.duties.get(duty) else panic("that duty isn't listed")).question
  profile.put_answer(Answer { posting, duty, question, performed }, this_month)
}

// Few letters and many marks, so that drawn texts often spell each other.
pub fn draw_text(edit rng: random.Rng, size: Size) -> Text {
  pieces = ["a", "a", "b", "ab", "s", "é", " ", " ", "+", "&", " and ", "(", "1", "-1", " a-1"]
  List.filled_by(size, _ => Text(pieces[rng.below(pieces.size)])).join("")
}
