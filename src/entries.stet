// The kinds of entry in the catalog.
import json { Json }
import ./wording { Name, Sentence }

// A counselor chooses each entry's id, such as "diesel-repair".
pub type SpecialtyId = distinct Text where is_id(Str(it)), "isn't an id"
pub type SkillId = distinct Text where is_id(Str(it)), "isn't an id"
pub type LicenseId = distinct Text where is_id(Str(it)), "isn't an id"
pub type DutyId = distinct Text where is_id(Str(it)), "isn't an id"

fn is_id(text: Str) -> Bool {
  1 <= text.size <= 64 and text.bytes.all(byte => byte is 'a'..='z' | '0'..='9' | '-')
}

fn has_no_repeats<T: Equal>(items: [T]) -> Bool {
  every i in 0..items.size { not items[..i].has(items[i]) }
}

// A military job, such as the Army's 91B.
pub data Specialty is Json { name: Name }

// Something that civilian employers look for.
pub data Skill is Json { name: Name }

pub type Aliases = List<Name> where it.size <= 5, "must be at most 5 names"

// A license or a certificate, which only its issuer can give.
pub data License is Json {
  name: Name,
  aliases: Aliases = [],  // what else it or its holder is called, such as "EMT"
}

pub type Specialties = List<SpecialtyId>
  where it.size <= 200 and has_no_repeats(it), "must be at most 200 different specialties"

pub type Skills = List<SkillId>
  where it.size <= 20 and has_no_repeats(it), "must be at most 20 different skills"

pub data Duty is Json {
  question: Sentence,        // as in "Did you diagnose and repair diesel engines?"
  statement: Sentence,       // for a résumé, as in "Diagnosed and repaired diesel engines"
  specialties: Specialties,  // Who is asked about it. If this is empty, everyone is.
  skills: Skills,
}
