// What counselors know about military and civilian work. Only this module edits the catalog, and it
// refuses any edit that would leave an entry referring to one that isn't there, or wording
// experience as a license. integrity.stet states those rules.
import error
import graph
import json { Json }
import server/store { Table }
import ./credential_words { speaks_of_credentials }
import ./entries {
  Condition, Course, CourseId, Duty, DutyId, License, LicenseId, Occupation, OccupationId, Skill,
  SkillId, Specialty, SpecialtyId,
}
import ./integrity {
  avoids_license, describes_work, has_no_cycle, names_no_license, saving_adds_no_cycle,
}
import ./license_titles { Title, mentions, mentions_indexed }
import ./text_types { is_invisible }
import ./wording { Words }

const max_entries = 5_000  // of each kind

pub type Catalog {
  pub readonly specialties: Table<SpecialtyId, Specialty> = Table(),
  pub readonly skills: Table<SkillId, Skill> = Table(),
  pub readonly licenses: LicenseTable = Table(),
  pub readonly duties: Table<DutyId, Duty> = Table(),
  pub readonly courses: Table<CourseId, Course> = Table(),
  pub readonly occupations: Table<OccupationId, Occupation> = Table(),
}

pub Catalog is store.Tables

pub type LicenseTable = Table<LicenseId, License, store.InMemory, LicenseIndexes>
pub data LicenseIndexes { title: store.Index<Text> }

pub LicenseIndexes is store.Indexes<LicenseId, License> {
  fn add_keys(edit self, _id: LicenseId, license: License) {
    for key in titles_of(license).flat_map(title => title.keys()) { @title.add(key) }
  }
}

pub fn Catalog.new() -> Catalog { Catalog {} }

pub fn Catalog.is_unchanged_from(self, before: Catalog) -> Bool {
  // A new table won't compile until it's listed here.
  Catalog { specialties, skills, licenses, duties, courses, occupations } = self
  specialties.all_changes(before.specialties, (_, _, _) => false)
    and skills.all_changes(before.skills, (_, _, _) => false)
    and licenses.all_changes(before.licenses, (_, _, _) => false)
    and duties.all_changes(before.duties, (_, _, _) => false)
    and courses.all_changes(before.courses, (_, _, _) => false)
    and occupations.all_changes(before.occupations, (_, _, _) => false)
}

// A kind of entry: where it's kept, and what has to be checked to save or remove one.
pub trait Entry: Json + Copy + Owned {
  type Id: store.SavedKey + Json
  type Indexes: store.Indexes<Self.Id, Self> = store.NoIndexes
  table(catalog: Catalog) -> read Table<Self.Id, Self, store.InMemory, Self.Indexes>
  put(edit catalog: Catalog, id: Self.Id, entry: Self) fails error.Error
  remove(edit catalog: Catalog, id: Self.Id) fails error.Error
}

pub Specialty is Entry {
  Id = SpecialtyId

  fn table(catalog: Catalog) -> read Table<SpecialtyId, Specialty> { catalog.specialties }

  fn put(edit catalog: Catalog, id: SpecialtyId, entry: Specialty) {
    put_if_room(edit catalog.specialties, id, entry)
  }

  fn remove(edit catalog: Catalog, id: SpecialtyId) {
    check_unused("duties", catalog.duties, duty => duty.specialties.has(id))
    catalog.specialties.remove(id)
  }
}

pub Skill is Entry {
  Id = SkillId

  fn table(catalog: Catalog) -> read Table<SkillId, Skill> { catalog.skills }

  fn put(edit catalog: Catalog, id: SkillId, entry: Skill) {
    catalog.check_claims_no_license("name", entry.name)
    put_if_room(edit catalog.skills, id, entry)
  }

  fn remove(edit catalog: Catalog, id: SkillId) {
    check_unused("duties", catalog.duties, duty => duty.skills.has(id))
    check_unused("courses", catalog.courses, course => {
      course.teaches.has(id) or course.has_condition(it => it is :work(work) and work.skill == id)
    })

    check_unused("occupations", catalog.occupations, job => job.skills.any(it => it.skill == id))
    catalog.skills.remove(id)
  }
}

pub License is Entry {
  Id = LicenseId
  Indexes = LicenseIndexes

  fn table(catalog: Catalog) -> read LicenseTable { catalog.licenses }

  fn put(edit catalog: Catalog, id: LicenseId, entry: License) {
    claim if names_no_license(old catalog) { names_no_license(catalog) }

    titles = titles_of(entry)
    prove every words: Words {
      if mentions_any(words, titles) returns does { does or avoids_license(words, entry) }
    }

    for row in catalog.skills.all() {
      if mentions_any(Words(row.value().name), titles) { fail in_use("skills/{row.key()}") }
    }

    for row in catalog.duties.all() {
      if mentions_any(Words(row.value().statement), titles) { fail in_use("duties/{row.key()}") }
    }

    prove every other: SkillId {
      if catalog.skills.row(other) is some(skill) and Words(skill.name) returns words {
        avoids_license(words, entry)
      }
    }

    prove every other: DutyId {
      if catalog.duties.row(other) is some(duty) and Words(duty.statement) returns words {
        avoids_license(words, entry)
      }
    }

    put_if_room(edit catalog.licenses, id, entry)
  }

  fn remove(edit catalog: Catalog, id: LicenseId) {
    check_unused("courses", catalog.courses, course => {
      course.prepares_for.has(id) or course.has_condition(it => it == :license(id))
    })

    check_unused("occupations", catalog.occupations, job => job.licenses.has(id))
    catalog.licenses.remove(id)
  }
}

pub Duty is Entry {
  Id = DutyId

  fn table(catalog: Catalog) -> read Table<DutyId, Duty> { catalog.duties }

  fn put(edit catalog: Catalog, id: DutyId, entry: Duty) {
    check_listed("specialties", entry.specialties, catalog.specialties)
    check_listed("skills", entry.skills, catalog.skills)
    catalog.check_claims_no_license("statement", entry.statement)
    put_if_room(edit catalog.duties, id, entry)
  }

  fn remove(edit catalog: Catalog, id: DutyId) { catalog.duties.remove(id) }
}

pub Course is Entry {
  Id = CourseId

  fn table(catalog: Catalog) -> read Table<CourseId, Course> { catalog.courses }

  fn put(edit catalog: Catalog, id: CourseId, entry: Course) {
    claim if has_no_cycle(old catalog) { has_no_cycle(catalog) }

    check_listed("teaches", entry.teaches, catalog.skills)
    check_listed("prepares_for", entry.prepares_for, catalog.licenses)
    check_listed("prerequisites", entry.prerequisites, catalog.courses)
    catalog.check_conditions("requires", entry.requires)
    catalog.check_conditions("waived_by", entry.waived_by)
    earlier = graph.reachable(entry.prerequisites, other => catalog.prerequisites_of(other))
    if earlier.has(id) {
      fail error.conflict("a course can't come before itself", code: "cycle")
    }

    spec before = catalog
    put_if_room(edit catalog.courses, id, entry)
    prove if has_no_cycle(before) { has_no_cycle(catalog) } by {
      saving_adds_no_cycle(before, catalog, id, earlier)
    }
  }

  fn remove(edit catalog: Catalog, id: CourseId) {
    check_unused("courses", catalog.courses, course => course.prerequisites.has(id))
    catalog.courses.remove(id)
  }
}

pub Occupation is Entry {
  Id = OccupationId

  fn table(catalog: Catalog) -> read Table<OccupationId, Occupation> { catalog.occupations }

  fn put(edit catalog: Catalog, id: OccupationId, entry: Occupation) {
    check_listed("skills", entry.skills.map(required => required.skill), catalog.skills)
    check_listed("licenses", entry.licenses, catalog.licenses)
    put_if_room(edit catalog.occupations, id, entry)
  }

  fn remove(edit catalog: Catalog, id: OccupationId) { catalog.occupations.remove(id) }
}

// These lookups are for ids that came from the catalog itself.
pub fn Catalog.skill(self, id: SkillId) -> Skill {
  @skills.get(id) else panic("an entry only refers to skills that are listed")
}

pub fn Catalog.course(self, id: CourseId) -> Course {
  @courses.get(id) else panic("an entry only refers to courses that are listed")
}

fn Catalog.prerequisites_of(self, id: CourseId) -> List<CourseId> {
  @courses.get(id)?.prerequisites else []
}

fn Catalog.check_conditions(self, field: Str, conditions: [Condition]) {
  for at, condition in conditions {
    is_listed = match condition {
      :license(license) => @licenses.has(license)
      :work(work) => @skills.has(work.skill)
    }

    if not is_listed { fail unlisted("{field}[{at}]") }
  }
}

// A skill's name and a duty's statement go on the résumé of anyone with that experience, whatever
// licenses they hold. So neither may speak of one.
fn Catalog.check_claims_no_license(self, field: Str, text: Str) {
  claim if succeeds and Words(text) returns read_words { describes_work(@licenses, read_words) }

  words = Words(text)
  if speaks_of_credentials(words)
      or @licenses.all().any(row => mentions_any(words, titles_of(row.value()))) {
    fail reads_as_license(field)
  }
}

pub fn reads_as_license(field: Str) -> error.Error {
  refusal = error.bad_request("must describe work, and not a license", code: "names_license")
  error.with_field(refusal, field)
}

// Whether this text would be refused now, by that check or as blank. This goes by the index, so
// it's quick enough to ask of everything on a résumé.
pub fn Catalog.refuses(self, text: Str) -> Bool {
  if is_invisible(text) { return true }
  words = Words(text)
  speaks_of_credentials(words) or mentions_indexed(words, from => {
    for row in @licenses.all_by(it => it.title).from(from) { return row.walk_key() }
    none
  })
}

// The same, for claims.
pub spec fn is_refused(catalog: Catalog, text: Str) -> Bool {
  if catalog.refuses(text) returns does { does }
}

// The entries that are invisible or read as a license, which were saved before that was refused.
pub fn Catalog.misworded_entries(self) -> List<Text> {
  var paths = List<Text>()
  for row in @skills.all() {
    if @refuses(row.value().name) { paths.push("skills/{row.key()}") }
  }

  for row in @duties.all() {
    if @refuses(row.value().statement) { paths.push("duties/{row.key()}") }
  }

  paths
}

fn titles_of(license: License) -> List<Title> {
  license.aliases.map(alias => Title(alias)) + [Title(license.name)]
}

fn mentions_any(words: Words, titles: [Title]) -> Bool {
  titles.any(title => mentions(words, title))
}

fn put_if_room<K: store.SavedKey, V: Copy + Owned, By: store.Indexes<K, V>>(
  edit rows: Table<K, V, store.InMemory, By>,
  id: K,
  entry: V,
) {
  if rows.size() >= max_entries and not rows.has(id) {
    fail error.conflict("the catalog holds at most {max_entries} of these", code: "full")
  }

  rows.put(id, entry)
}

fn check_listed<K: store.SavedKey, V: Copy + Owned, By: store.Indexes<K, V>>(
  field: Str,
  ids: [K],
  rows: Table<K, V, store.InMemory, By>,
) {
  if ids.find_where(id => not rows.has(id)) is some(at) { fail unlisted("{field}[{at}]") }
}

pub fn unlisted(field: Str) -> error.Error {
  error.with_field(error.bad_request("isn't in the catalog", code: "unlisted"), field)
}

fn check_unused<K: store.SavedKey + Shown, V: Copy + Owned>(
  kind: Str,
  rows: Table<K, V>,
  refers_to_it: fn(V) -> Bool,
) {
  claim if succeeds {
    every id: K {
      if rows.row(id) is some(entry) { not refers_to_it(entry) }
    }
  }

  for row in rows.all() {
    if refers_to_it(row.value()) { fail in_use("{kind}/{row.key()}") }
  }
}

fn in_use(by: Str) -> error.Error {
  error.with_field(error.conflict("refers to this, so change that first", code: "in_use"), by)
}
