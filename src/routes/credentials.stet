// The licenses that a veteran holds, and the courses that they've finished.
import error
import json { Json }
import time
import server/http { Request, Response }
import server/verbs { Verbs }
import /src/entries { CourseId, LicenseId }
import /src/licensing { holds_license }
import /src/months { Month, month_of }
import /src/profile { Holding, Profile }
import /src/schooling { has_finished }
import ./own { Veteran }
import ./replies { Items }

pub fn add_routes(edit router: http.Router<Text>) {
  router.read("GET /me/licenses", list_licenses)
  router.write("PUT /me/licenses/:license", put_license)
  router.write("DELETE /me/licenses/:license", remove_license)
  router.read("GET /me/courses", list_courses)
  router.write("PUT /me/courses/:course", put_course)
  router.write("DELETE /me/courses/:course", remove_course)
}

data LicenseView is Json { id: LicenseId, name: Text, expires: time.Date?, is_held: Bool }

fn list_licenses(caller: Veteran, request: Request) -> Items<LicenseView> {
  own.read(caller, request, (catalog, profile, today) => {
    items = profile.licenses.map((id, holding) => {
      is_held = holds_license(catalog, profile.licenses, id, today)
      LicenseView { id, name: holding.name, expires: holding.expires, is_held }
    })

    Items { items }
  })
}

data SentHolding is Json { expires: time.Date? = none }

fn put_license(
  caller: Veteran,
  request: Request,
  license: LicenseId,
  sent: SentHolding,
) -> Response {
  claim before Profile.put_license(_, id, holding) {
    id == license and holding.expires == sent.expires
  }

  own.write(caller, request, (catalog, profile, _) => {
    name = error.found(catalog.licenses.get(license)).name
    profile.put_license(license, Holding { name, expires: sent.expires })
    http.empty(204)
  })
}

fn remove_license(caller: Veteran, request: Request, license: LicenseId) -> Response {
  own.write(caller, request, (_, profile, _) => {
    profile.remove_license(license)
    http.empty(204)
  })
}

data CourseView is Json { id: CourseId, name: Text?, finished: Month, counts: Bool }

fn list_courses(caller: Veteran, request: Request) -> Items<CourseView> {
  own.read(caller, request, (catalog, profile, _) => {
    items = profile.completions().map((id, recorded) => CourseView {
      id,
      name: recorded.name,
      finished: recorded.finished,
      counts: has_finished(catalog, profile, id),
    })

    Items { items }
  })
}

data SentCompletion is Json { finished: Month }

fn put_course(
  caller: Veteran,
  request: Request,
  course: CourseId,
  sent: SentCompletion,
) -> Response {
  own.write(caller, request, (catalog, profile, today) => {
    name = error.found(catalog.courses.get(course)).name
    profile.put_course(course, name, sent.finished, month_of(today))
    http.empty(204)
  })
}

fn remove_course(caller: Veteran, request: Request, course: CourseId) -> Response {
  own.write(caller, request, (_, profile, _) => {
    profile.remove_course(course)
    http.empty(204)
  })
}
