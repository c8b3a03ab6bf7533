// What counselors know about military and civilian work.
import json { Json }
import server/store

// A counselor chooses each entry's id, such as "diesel-repair".
pub type SkillId = distinct Text where is_id(Str(it)), "isn't an id"

fn is_id(text: Str) -> Bool {
  1 <= text.size <= 64 and text.bytes.all(byte => byte is 'a'..='z' | '0'..='9' | '-')
}

pub type Name = Text where is_line(it, 120), "must be one line of 1 to 120 characters"

fn is_line(text: Str, max_chars: Int) -> Bool {
  text.char_count() <= max_chars
    and text.chars.any(char => not char.is_space())
    and text.chars.all(char => not char.is_unsafe_to_print())
}

pub data Skill { name: Name }
pub Skill is Json

pub type Catalog { pub readonly skills: store.Table<SkillId, Skill> = store.Table() }
pub Catalog is store.Tables

pub fn Catalog.new() -> Catalog { Catalog {} }

pub fn Catalog.put_skill(edit self, id: SkillId, skill: Skill) { @skills.put(id, skill) }

pub fn Catalog.is_unchanged_from(self, before: Catalog) -> Bool {
  Catalog { skills } = self  // A new table won't compile until it's listed here.
  skills.all_changes(before.skills, (_, _, _) => false)
}
