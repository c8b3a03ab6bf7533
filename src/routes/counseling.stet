// The catalog's routes. Counselors write it, and anyone who's signed in can read it.
import format { Flat }
import json { Json }
import server/http { Request, Response, Staff }
import server/verbs { Verbs }
import /src/catalog { Skill, SkillId }
import /src/state { database }

pub fn add_routes(edit router: http.Router<Text>) {
  // allow(mass-assignment): a counselor sets every field.
  router.write("PUT /catalog/skills/:id", put_skill)
}

data Entry<K, V> { id: K, fields: Flat<V> }
Entry<K: Json, V: Json> is Json

fn put_skill(caller: Staff<Text>, request: Request, id: SkillId, skill: Skill) -> Response {
  database.write(request, caller, (state, _) => {
    state.catalog.put_skill(id, skill)
    http.json_of(200, Entry { id, fields: Flat(skill) })
  })
}
