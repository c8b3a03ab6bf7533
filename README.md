# Veteran's Skills Interview

An HTTP service that asks veterans about the duties they performed, turns the answers into civilian
skills, and finds short training routes to suitable jobs. Counselors keep the catalog of duties,
courses and occupations. NOTES.md has the rules, and the decisions that SPEC.md left open.

## Running it

    stet build
    ADMIN_NAME=admin ADMIN_PASSWORD='a long password' tmp/main

It listens on `HOST`:`PORT` (127.0.0.1:8080), and saves its data in the folder `DATA` (data/). In
another shell, load the sample catalog and take the interview:

```sh
api() { curl -s -w '\n' -X "$1" "127.0.0.1:8080$2" ${TOKEN:+--oauth2-bearer "$TOKEN"} ${3:+--json "$3"}; }
field() { sed "s/.*\"$1\":\"\([^\"]*\)\".*/\1/"; }

TOKEN=$(api POST /login '{"name":"admin","password":"a long password"}' | field token)
while read -r entry body; do api PUT "/catalog/$entry" "$body"; done < sample/catalog.txt

TOKEN=$(api POST /join '{"name":"ann","password":"another long password"}' | field token)
POSTING=$(api POST /me/postings \
  '{"title":"Motor pool","specialty":"army-91b","from":"2020-01","to":"2023-12"}' | field id)
api GET /me/questions
api PUT "/me/postings/$POSTING/answers/engines" \
  '{"question":"Did you diagnose and repair diesel engines?",
    "performed":[{"from":"2021-01","to":"2023-12","independence":"independent"}]}'
api GET /me/shortlist
api PUT /me/statements/engines/approval "{\"text\":\"$(api GET /me/statements | field text)\"}"
api GET /me/resume
```

## Routes

Bodies are JSON, and `?` marks an optional field. A refusal has an `error` code, a `message`, and
the `field` or catalog entry that's at fault, if there is one.

| Accounts | |
|-|-|
| `POST /join`, `POST /login` | `name`, `password`. Returns a bearer `token` |
| `POST /logout`, `DELETE /me` | Leaving deletes the profile. Ten minutes after logging in, it needs `password` |
| `PUT`, `DELETE /counselors/:name` | An admin appoints or dismisses a counselor |

Any member can `GET /catalog/KIND` (with `limit`, and `from` set to the last page's `next`) and
`GET /catalog/KIND/:id`. Counselors can `PUT` and `DELETE` the latter. An id is 1 to 64 lower-case
letters, digits or hyphens.

| Kind | Fields |
|-|-|
| `specialties`, `skills` | `name` |
| `licenses` | `name`, `aliases?` |
| `duties` | `question`, `statement` for résumés, `specialties` to ask (empty for everyone), `skills` |
| `courses` | `name`, `hours`, `teaches?` skills, `prepares_for?` licenses, `prerequisites?` courses |
| `occupations` | `name`, `licenses?`, and `skills`, each with `skill`, `months?`, `independence?`, `within_months?`, `accepts_training?` |

| The veteran's own | |
|-|-|
| `GET`, `POST /me/postings`; `PUT`, `DELETE /me/postings/:id` | `title`, `specialty?`, `from`, `to?` |
| `GET /me/questions?limit=5` | The next questions, and the postings to answer each for |
| `GET /me/answers`; `PUT`, `DELETE /me/postings/:id/answers/:duty` | The `question` as asked, and `performed`: stints of `from`, `to`, `independence`, or `[]` for no |
| `GET /me/licenses`; `PUT`, `DELETE /me/licenses/:id` | `expires?`, a date |
| `GET /me/courses`; `PUT`, `DELETE /me/courses/:id` | `finished`, a month |
| `GET /me/skills` | Credited skills, with their duties, months and recency |
| `GET /me/shortlist` | Suitable occupations with their routes, and courses that close several gaps |
| `GET /me/occupations/:id` | The gaps and the route for any one occupation |
| `GET /me/statements`; `PUT`, `DELETE /me/statements/:duty/approval` | Drafts, each approved by sending back its `text` |
| `GET /me/resume` | Approved statements, their skills, and the licenses held |

Independence is `assisted`, `supervised`, `independent` or `led`, from least to most.

## How sure it is

**Proved,** of the functions that work these out:
- The credited skills, and the stints behind each, are exactly those of duties that the veteran
  confirmed as they're worded now. No stint lies outside its posting.
- The months counted for some stints are the calendar months that they cover, each once.
- In every route, each course's prerequisites are finished already or come earlier.
- A required license stays a gap, and off the résumé, unless the veteran recorded it and it hasn't
  expired.
- Every statement on a résumé is, word for word, the one saved as approved for its duty.
- A profile is only opened for its signed-in owner. This trusts the library's sign-in.

**Checked on every change:** only counselors edit the catalog, and members only their own profile.
The catalog refuses a missing reference, a cycle of prerequisites, and a skill's name or a duty's
statement that names a license. That last check goes by words, so it can't catch a protected title
that no counselor has listed.

**Only tested:** the order of questions and of the shortlist, whether experience is enough for a
requirement, that a route closes its gaps in the fewest hours, the wording of statements, that the
routes pass these functions the right data and report their answers, and surviving crashes and
races. test/largest.stet runs the built server on a full profile and a large catalog.
