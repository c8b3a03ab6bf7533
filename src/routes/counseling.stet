// The catalog's routes. Counselors write it, and anyone who's signed in can read it.
import error
import server/http { Request, Response, SignedIn, Staff }
import server/verbs { Verbs }
import /src/catalog { Entry }
import /src/entries {
  Course, CourseId, Duty, DutyId, License, LicenseId, Occupation, OccupationId, SentCourse,
  SentDuty, SentLicense, SentNamed, SentOccupation, Skill, SkillId, Specialty, SpecialtyId,
}
import /src/state { database }
import ./replies { Items, PageSize, with_id }

type Member = SignedIn<Text>
type Counselor = Staff<Text>

pub fn add_routes(edit router: http.Router<Text>) {
  add_specialty_routes(edit router)
  add_skill_routes(edit router)
  add_license_routes(edit router)
  add_duty_routes(edit router)
  add_course_routes(edit router)
  add_occupation_routes(edit router)
}

fn add_specialty_routes(edit router: http.Router<Text>) {
  router.read("GET /catalog/specialties", (_: Member, page: Wanted) => list<Specialty>(page))
  router.read("GET /catalog/specialties/:id", (_: Member, id: SpecialtyId) => show<Specialty>(id))

  // allow(mass-assignment): a counselor sets every field.
  router.write(
    "PUT /catalog/specialties/:id",
    (by: Counselor, request: Request, id: SpecialtyId, sent: SentNamed) => put(
      by,
      request,
      id,
      Specialty { name: sent.name },
    ),
  )
  router.write(
    "DELETE /catalog/specialties/:id",
    (by: Counselor, request: Request, id: SpecialtyId) => remove<Specialty>(by, request, id),
  )
}

fn add_skill_routes(edit router: http.Router<Text>) {
  router.read("GET /catalog/skills", (_: Member, page: Wanted) => list<Skill>(page))
  router.read("GET /catalog/skills/:id", (_: Member, id: SkillId) => show<Skill>(id))

  // allow(mass-assignment): a counselor sets every field.
  router.write(
    "PUT /catalog/skills/:id",
    (by: Counselor, request: Request, id: SkillId, sent: SentNamed) => put(by, request, id, Skill {
      name: sent.name,
    }),
  )
  router.write(
    "DELETE /catalog/skills/:id",
    (by: Counselor, request: Request, id: SkillId) => remove<Skill>(by, request, id),
  )
}

fn add_license_routes(edit router: http.Router<Text>) {
  router.read("GET /catalog/licenses", (_: Member, page: Wanted) => list<License>(page))
  router.read("GET /catalog/licenses/:id", (_: Member, id: LicenseId) => show<License>(id))

  // allow(mass-assignment): a counselor sets every field.
  router.write(
    "PUT /catalog/licenses/:id",
    (by: Counselor, request: Request, id: LicenseId, sent: SentLicense) => put(
      by,
      request,
      id,
      sent.in_force(),
    ),
  )
  router.write(
    "DELETE /catalog/licenses/:id",
    (by: Counselor, request: Request, id: LicenseId) => remove<License>(by, request, id),
  )
}

fn add_duty_routes(edit router: http.Router<Text>) {
  router.read("GET /catalog/duties", (_: Member, page: Wanted) => list<Duty>(page))
  router.read("GET /catalog/duties/:id", (_: Member, id: DutyId) => show<Duty>(id))

  // allow(mass-assignment): a counselor sets every field.
  router.write(
    "PUT /catalog/duties/:id",
    (by: Counselor, request: Request, id: DutyId, sent: SentDuty) => put(
      by,
      request,
      id,
      sent.in_force(),
    ),
  )
  router.write(
    "DELETE /catalog/duties/:id",
    (by: Counselor, request: Request, id: DutyId) => remove<Duty>(by, request, id),
  )
}

fn add_course_routes(edit router: http.Router<Text>) {
  router.read("GET /catalog/courses", (_: Member, page: Wanted) => list<Course>(page))
  router.read("GET /catalog/courses/:id", (_: Member, id: CourseId) => show<Course>(id))

  // allow(mass-assignment): a counselor sets every field.
  router.write(
    "PUT /catalog/courses/:id",
    (by: Counselor, request: Request, id: CourseId, sent: SentCourse) => put(
      by,
      request,
      id,
      sent.in_force(),
    ),
  )
  router.write(
    "DELETE /catalog/courses/:id",
    (by: Counselor, request: Request, id: CourseId) => remove<Course>(by, request, id),
  )
}

fn add_occupation_routes(edit router: http.Router<Text>) {
  router.read("GET /catalog/occupations", (_: Member, page: Wanted) => list<Occupation>(page))
  router.read("GET /catalog/occupations/:id", (_: Member, id: OccupationId) => show<Occupation>(id))

  // allow(mass-assignment): a counselor sets every field.
  router.write(
    "PUT /catalog/occupations/:id",
    (by: Counselor, request: Request, id: OccupationId, sent: SentOccupation) => put(
      by,
      request,
      id,
      sent.in_force(),
    ),
  )
  router.write(
    "DELETE /catalog/occupations/:id",
    (by: Counselor, request: Request, id: OccupationId) => remove<Occupation>(by, request, id),
  )
}

data Wanted is http.Query { from: Text = "", limit: PageSize = 50 }

fn list<T: Entry>(wanted: Wanted) -> Response {
  state = database.state()
  rows = T.table(state.catalog).all()
  page = rows.page(wanted.from, wanted.limit, (id, entry) => with_id(id, entry))
  http.json_of(200, Items { items: page.items, next: page.next })
}

fn show<T: Entry>(id: T.Id) -> Response {
  entry = error.found(T.table(database.state().catalog).get(id))
  http.json_of(200, with_id(id, entry))
}

fn put<T: Entry>(by: Counselor, request: Request, id: T.Id, entry: T) -> Response {
  database.write(request, by, (state, _) => {
    T.put(edit state.catalog, id, entry)
    http.json_of(200, with_id(id, entry))
  })
}

fn remove<T: Entry>(by: Counselor, request: Request, id: T.Id) -> Response {
  database.write(request, by, (state, _) => {
    if not T.table(state.catalog).has(id) { fail error.not_found() }
    T.remove(edit state.catalog, id)
    http.empty(204)
  })
}
