// The catalog's routes. Counselors write it, and anyone who's signed in can read it.
import error
import server/http { Request, Response, SignedIn, Staff }
import server/verbs { Route, Verbs }
import /src/catalog { Entry }
import /src/entries { Course, Duty, License, Occupation, Skill, Specialty }
import /src/sent_entries { Sendable }
import /src/state { database }
import ./replies { Items, PageSize, with_id }

type Member = SignedIn<Text>
type Counselor = Staff<Text>

// Every kind of entry has the same four handlers, but a route's path has to be written out whole.
pub fn add_routes(edit router: http.Router<Text>) {
  add_list(edit router, "GET /catalog/specialties", list<Specialty>)
  add_show(edit router, "GET /catalog/specialties/:id", show<Specialty>)
  add_put(edit router, "PUT /catalog/specialties/:id", put<Specialty>)
  add_remove(edit router, "DELETE /catalog/specialties/:id", remove<Specialty>)

  add_list(edit router, "GET /catalog/skills", list<Skill>)
  add_show(edit router, "GET /catalog/skills/:id", show<Skill>)
  add_put(edit router, "PUT /catalog/skills/:id", put<Skill>)
  add_remove(edit router, "DELETE /catalog/skills/:id", remove<Skill>)

  add_list(edit router, "GET /catalog/licenses", list<License>)
  add_show(edit router, "GET /catalog/licenses/:id", show<License>)
  add_put(edit router, "PUT /catalog/licenses/:id", put<License>)
  add_remove(edit router, "DELETE /catalog/licenses/:id", remove<License>)

  add_list(edit router, "GET /catalog/duties", list<Duty>)
  add_show(edit router, "GET /catalog/duties/:id", show<Duty>)
  add_put(edit router, "PUT /catalog/duties/:id", put<Duty>)
  add_remove(edit router, "DELETE /catalog/duties/:id", remove<Duty>)

  add_list(edit router, "GET /catalog/courses", list<Course>)
  add_show(edit router, "GET /catalog/courses/:id", show<Course>)
  add_put(edit router, "PUT /catalog/courses/:id", put<Course>)
  add_remove(edit router, "DELETE /catalog/courses/:id", remove<Course>)

  add_list(edit router, "GET /catalog/occupations", list<Occupation>)
  add_show(edit router, "GET /catalog/occupations/:id", show<Occupation>)
  add_put(edit router, "PUT /catalog/occupations/:id", put<Occupation>)
  add_remove(edit router, "DELETE /catalog/occupations/:id", remove<Occupation>)
}

data Wanted is http.Query { from: Text = "", limit: PageSize = 50 }

fn list<T: Entry>(wanted: Wanted) -> Response {
  state = database.state()
  rows = T.table(state.catalog).all()
  page = rows.page(wanted.from, wanted.limit, (id, entry) => with_id(id, entry))
  http.json_of(200, Items { items: page.items, next: page.next })
}

fn show<T: Entry>(id: T.Id) -> Response {
  entry = error.found(T.table(database.state().catalog).get(id))
  http.json_of(200, with_id(id, entry))
}

fn put<T: Sendable>(by: Counselor, request: Request, id: T.Id, sent: T.Sent) -> Response {
  entry = T.from_sent(sent)
  database.write(request, by, (state, _) => {
    T.put(edit state.catalog, id, entry)
    http.json_of(200, with_id(id, entry))
  })
}

fn remove<T: Entry>(by: Counselor, request: Request, id: T.Id) -> Response {
  database.write(request, by, (state, _) => {
    if not T.table(state.catalog).has(id) { fail error.not_found() }
    T.remove(edit state.catalog, id)
    http.empty(204)
  })
}

// The router can't tell a generic handler's inputs, so the rest of this file names them for it.
data ListInputs { wanted: Wanted }
data ShowInputs<Id> { id: Id }
data PutInputs<Id, Sent> { request: Request, id: Id, sent: Sent }
data RemoveInputs<Id> { request: Request, id: Id }

fn add_list(
  edit router: http.Router<Text>,
  route: Route<http.Reads, Text, Member, ListInputs>,
  handle: exposed fn(Wanted) -> Response fails error.Error,
) {
  from handle

  router.read(route, (_: Member, ..given) => handle(given.wanted))
}

fn add_show<Id: http.Input + Owned>(
  edit router: http.Router<Text>,
  route: Route<http.Reads, Text, Member, ShowInputs<Id>>,
  handle: exposed fn(Id) -> Response fails error.Error,
) {
  from handle

  router.read(route, (_: Member, ..given) => handle(given.id))
}

fn add_put<Id: http.Input + Owned, Sent: http.Input + Owned>(
  edit router: http.Router<Text>,
  route: Route<http.Writes, Text, Counselor, PutInputs<Id, Sent>>,
  handle: concurrent fn(Counselor, Request, Id, Sent) -> Response fails error.Error,
) {
  from handle

  router.write(route, (by: Counselor, ..given) => handle(by, given.request, given.id, given.sent))
}

fn add_remove<Id: http.Input + Owned>(
  edit router: http.Router<Text>,
  route: Route<http.Writes, Text, Counselor, RemoveInputs<Id>>,
  handle: concurrent fn(Counselor, Request, Id) -> Response fails error.Error,
) {
  from handle

  router.write(route, (by: Counselor, ..given) => handle(by, given.request, given.id))
}
