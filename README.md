# Veteran's Skills Interview

A military job title tells a civilian employer very little. This HTTP service asks veterans about
the duties that they really performed, and turns the answers into civilian skills. It then gives
each veteran a shortlist of occupations, a short training route to each, and résumé statements to
approve. Counselors keep the catalog of duties, skills, licenses, courses and occupations that it
works from.

SPEC.md is the owner's brief, NOTES.md has the finer rules, and AGENTS.md is a guide to the code.

## Running it

Build the server and start it. The first start makes an admin, who is also a counselor.

    stet build
    ADMIN_NAME=admin ADMIN_PASSWORD='a long password' tmp/main

It listens on `HOST`:`PORT` (127.0.0.1:8080), and saves its data in the folder `DATA` (data/). Run
the rest in another shell, from this folder, with curl 7.82 or later. First the admin loads the
sample catalog. Then Ann joins, says where she served, and asks for her first question.

```sh
api() { curl -s -w '\n' -X "$1" "127.0.0.1:8080$2" ${TOKEN:+--oauth2-bearer "$TOKEN"} ${3:+--json "$3"}; }
field() { sed "s/.*\"$1\":\"\([^\"]*\)\".*/\1/"; }

TOKEN=$(api POST /login '{"name":"admin","password":"a long password"}' | field token)
while read -r entry body; do api PUT "/catalog/$entry" "$body"; done < sample/catalog.txt > /dev/null

TOKEN=$(api POST /join '{"name":"ann","password":"another long password"}' | field token)
POSTING=$(api POST /me/postings \
  '{"title":"Motor pool","specialty":"army-91b","from":"2020-01","to":"2023-12"}' | field id)
api GET '/me/questions?limit=1'
```

She's asked first about the duty that could open an occupation to her. Each reply is one line, which
is wrapped here, and `…` stands for what's left out.

```text
{"items":[{"duty":"engines","question":"Did you diagnose and repair diesel engines?",
  "postings":["…"],"could_open":1}],"remaining":3,
 "follow_up":"If you did, in which months, and how independently: …"}
```

She answers that she did it on her own for three years, and asks for her shortlist.

```sh
api PUT "/me/postings/$POSTING/answers/engines" \
  '{"question":"Did you diagnose and repair diesel engines?",
    "performed":[{"from":"2021-01","to":"2023-12","independence":"independent"}]}' > /dev/null
api GET /me/shortlist
```

She's already qualified as a diesel mechanic, and is 70 hours from a second occupation. One course
would close both of her gaps there.

```text
{"occupations":[
  {"id":"diesel-mechanic","name":"Diesel Mechanic","is_qualified":true,…},
  {"id":"equipment-technician","name":"Heavy Equipment Technician","is_qualified":false,
   "met_by_experience":["diesel"],…,
   "route":{"courses":[{"id":"safety","name":"Shop Safety","hours":10},
                       {"id":"equipment","name":"Heavy Equipment Systems","hours":60}],
            "hours":70,…}}],
 "courses":[{"id":"equipment","closes":[{"skill":"hydraulics"},{"skill":"electrical"}],…}]}
```

Last, she approves the statement that was drafted for her, and it goes on her résumé.

```sh
api PUT /me/statements/engines/approval "{\"text\":\"$(api GET /me/statements | field text)\"}"
api GET /me/resume
```

```text
{"statements":[{"duty":"engines","text":"Diagnosed and repaired diesel engines
   (36 months working independently, most recently in December 2023)"}],
 "skills":["Diesel engine repair"],"licenses":[]}
```

## Routes

Bodies are JSON, and `?` marks an optional field. A refusal has an `error` code, a `message`, and
the `field` or catalog entry that's at fault, if there is one. Text is blank, and gets 400, if it
has only spaces and invisible characters (Unicode's default ignorable ones).

`GET /healthz` needs no token, and gives 200 while the server is up. Every other route needs one,
except for joining and logging in.

| Accounts | |
|-|-|
| `POST /join`, `POST /login` | `name`, `password`. Returns a bearer `token` |
| `POST /logout`, `DELETE /me` | Leaving deletes the profile. Ten minutes after logging in, it needs `password` |
| `PUT`, `DELETE /counselors/:name` | An admin appoints or dismisses a counselor |

Any member can `GET /catalog/KIND/:id`, and counselors can `PUT` and `DELETE` it. An id is 1 to 64
lower-case letters, digits or hyphens. `GET /catalog/KIND` lists a page of entries. It takes a
`limit` of 1 to 200, and `from`, which is the last page's `next`.

| Kind | Fields |
|-|-|
| `specialties`, `skills` | `name` |
| `licenses` | `name`, `aliases?` |
| `duties` | `question`, `statement` for résumés, `specialties` to ask (empty for everyone), `skills` |
| `courses` | `name`, `hours`, `teaches?` skills, `prepares_for?` licenses, `prerequisites?` courses, and the conditions `requires?` and `waived_by?` |
| `occupations` | `name`, `licenses?`, and `skills`, each with `skill`, `months?`, `independence?`, `within_months?`, `accepts_training?` |

| The veteran's own | |
|-|-|
| `GET`, `POST /me/postings`; `PUT`, `DELETE /me/postings/:id` | `title`, `specialty?`, `from`, `to?` |
| `GET /me/questions?limit=5` | The next questions, and the postings to answer each for |
| `GET /me/answers`; `PUT`, `DELETE /me/postings/:id/answers/:duty` | The `question` as asked, and `performed`: stints of `from`, `to`, `independence`, or `[]` for no |
| `GET /me/licenses`; `PUT`, `DELETE /me/licenses/:id` | `expires?`, a date |
| `GET /me/courses`; `PUT`, `DELETE /me/courses/:id` | `finished`, a month. The list says whether each `counts` |
| `GET /me/skills` | Credited skills, with their duties, months and recency. A withheld `name` is left out |
| `GET /me/shortlist` | Suitable occupations with their routes, and courses that close several gaps |
| `GET /me/occupations/:id` | The gaps and the route for any one occupation |
| `GET /me/training/:course` | If it `is_open`, the `route`, `hours` and `waived` for taking it. If not, what it's `blocked_by` |
| `GET /me/statements`; `PUT`, `DELETE /me/statements/:duty/approval` | Drafts, each approved by sending back its `text`. `withheld` lists the confirmed duties that have none |
| `GET`, `PUT`, `DELETE /me/statements/:duty/wording` | `words`, one line of up to 300 characters, to replace the counselor's for a confirmed duty, whose draft then `is_own`. It still has to be approved. `GET` gives them back, or 404 if none are kept. Deleting them brings the counselor's back |
| `GET /me/resume` | Approved statements, their skills, and the licenses held |

A veteran's own words get the same check as a counselor's statement, so those that read as a license
get 400, even if it's held. If a license that they name is listed later, the duty is `withheld`. The
veteran can still read their words, and can reword any withheld duty, whoever's words it has.

Independence is `assisted`, `supervised`, `independent` or `led`, from least to most.

Every route comes with `waived`, to show the school. It has each prerequisite that's skipped without
being finished, as `{"course": id, "by": condition}`. `blocked_by` has each course on the way whose
own `requires` the veteran fails, as `{"course": id, "unmet": [conditions]}`.

Once a veteran's license has expired, a course that they finished before that month no longer
prepares them for it, so a route may send them to it again. The service can't tell when renewing the
license would be enough, so ask its issuer first.

The catalog holds 5,000 entries of each kind. Each veteran can have 50 postings, 1,000 answers, 100
licenses and 500 finished courses. A write that would pass one of those quotas gets 409 `full`.

## For counselors

- **List a bare title as an alias,** such as "paramedic" for "Paramedic License". A skill's name or
  a duty's statement is refused if it has a license's name or alias, but the check doesn't guess at
  part of a name or an irregular plural.
- **Put a license's initials first or last in its name,** set off by round or square brackets, a
  comma, a colon, a slash or a dash between spaces. If they're two or more letters, and are initials
  of words in the rest, in order, then they and the rest each count as the name. Give any other
  short form an alias. So "Emergency Medical Technician - Basic (EMT-B)" rules out "EMT-B", but
  needs the alias "EMT" to rule that out.
- **Expect honest words to be refused if they do spell a license,** such as "PA systems" once "PA"
  is listed. Across a space, only whole words are put together, and a lone letter joined to a number
  is one word. So "fire fighter" spells "Firefighter", but "as E-5" doesn't spell "ASE".
- **Say when a course will do.** If you leave out `accepts_training`, it's true for one month at
  `assisted`, which is what a requirement asks by default, and otherwise false. `within_months`
  makes no difference to that, but it does limit how long ago the course may have been.
- **Say whom a course admits, in `requires`.** A veteran has to meet every condition in it.
  Otherwise the course is closed to them, and so is any that needs it first, unless they've finished
  it or it's waived. A closed course is in no route or suggestion, so list one that's open to
  beginners too, as the sample does with `emt-basic` beside `emt-bridge`.
- **Say who may skip a prerequisite, in its own `waived_by`.** Any one condition is enough, and the
  first that's met is the one that the school is shown. The course's own prerequisites are skipped
  with it. A waiver closes no gap, so a veteran who needs what it teaches still takes it in full.
- **`within_months` limits only the latest month of work,** and not all of `months`, in an
  occupation or a condition. So 11 months in 1995 and one last year meet
  `"months":12,"within_months":36`.
- **Write a condition in one of two ways,** with up to 20 in each list. `{"license":"emt"}` is met
  while the veteran holds it. `{"skill":"trauma","months":12,"within_months":36}` is met by
  confirmed work, and may have `independence`. Those fields are as in an occupation, so they default
  to one month at `assisted`, however long ago. No course meets a condition, so there's no
  `accepts_training`: use `prerequisites` for that. A skill or a license can't be removed while a
  condition names it.

## Limits

- Everything is on the veteran's word. Nobody verifies a duty, a license or a course, and no
  counselor sees a veteran's own words, which may even give other months than the answers do.
- There's no way to change or reset a password, or for an admin to remove a member. So a forgotten
  password loses a veteran's record.
- The only admin can leave. To get another, restart the server with a new `ADMIN_NAME`.
- A veteran who leaves is gone from the service at once, but their record can stay in the data
  folder until the server has restarted.
- The check of wording goes by words. It misses a title that no counselor has listed, and a
  disguised spelling. It refuses some honest words, such as "registered mail", and doesn't say which
  word is at fault. "3-D" and "e-mail" are each two words, so "3-D O-rings" spells "DO", and "as
  e-mail" spells "ASE". Write "3D" and "email" instead.
- Any change to a duty's question, even mending a typo, stops its answers from counting, and it's
  asked again. Likewise, a renamed license or course has to be recorded again. A change to the
  skills of a duty or a course applies at once, even to approved résumés. Nobody is told of either.
- The shortlist only plans routes for the 50 occupations that are closest by their gaps, so it can
  miss the quickest one.
- The search for a route has a budget. If that runs out, the route has `is_shortest: false`. It's
  still complete, with no course that could be left out, but may be over twice as long as the best.
- Saying no to a question uses up the quota of answers, as saying yes does.
- A specialty can be removed while postings name it. Such a posting can't then be corrected unless
  its specialty is dropped or changed too.

## Upgrading, and older data

**Back up before an upgrade.** Stop the server, and copy the data folder. A new version opens older
data with nothing lost, but it may convert that data, and an older version may then refuse it.

Earlier versions saved some things that this one wouldn't:

- **Wording that's now refused is withheld.** A skill's name, a statement or a veteran's own words
  may read as a license, or be invisible. They're kept out of drafts, skills and résumés until they
  pass. The log names such catalog entries as the server starts, so that a counselor can mend them.
  Veterans have to approve a reworded statement again, unless they've put it in their own words.
- **Other invisible text is shown as it was saved,** but can't be sent again. So a duty with an
  invisible question can't be answered until a counselor mends it.
- **A finished course may have no name on record.** It's listed with `counts: false`, and counts for
  nothing until the veteran records it again.
- **An occupation may accept training where nobody meant it to.** `accepts_training` used to be true
  unless a counselor said otherwise, and saved occupations keep that value. So a short course may
  still stand in for years of work. Save each such requirement again with it false or left out.

## How sure it is

The brief makes four promises.

1. **A skill is credited only from a duty that the veteran confirmed.** This is proved.
2. **Overlapping postings never count a month twice.** This is proved.
3. **Every training route includes its prerequisites in order.** This is proved. A route only leaves
   out a prerequisite that the veteran has finished, or that's waived for them.
4. **Experience is never presented as a license that the person doesn't hold.** It's proved that a
   résumé lists only the licenses that are held, that no work or course stands in for a required
   license, and that wording which fails the check is left off the résumé. What that check catches
   is only tested, and it has the limits above.

Those proofs are of the functions that work out the answers. That each request gives them the right
data, and replies with their answer, is only tested. `stet prove` checks the proofs, and
`stet test --scripts` runs the tests.

The rest of this page has the details. In it, a "route" is always a training route, and a "profile"
is all that one veteran has saved.

### Proved of every request

These proofs trust the library's sign-in and its store.

- Only counselors change the catalog, and members only their own profile. Both are also checked on
  every change.
- No change gives the catalog its first missing reference, its first cycle of prerequisites, or its
  first skill name or duty statement that the check of wording takes for a license. A new catalog
  has none.
- A profile is only opened for its signed-in owner, and is the same whatever other members have
  saved.
- An answer, an approval, a license or a veteran's own words are only saved by the request that's
  for them, with the stints, words or expiry that were sent. A new answer replaces the one for the
  same duty and posting, and no stint lies outside its posting.

### Proved of the functions that work these out

Each of these holds whenever the function returns.

*Skills and gaps*
- The credited skills are exactly those of duties that the veteran confirmed, with the question as
  it's worded now. A skill's months are the calendar months that those duties cover, each once.
- A requirement is met by experience exactly if confirmed work that was independent enough covers
  enough months, one of them recent enough. Otherwise it's a gap, unless it accepts training and the
  veteran finished a course in the skill recently enough.
- A course counts as finished exactly if the veteran's record has its id and its current name.
- When a counselor saves a requirement, their `accepts_training` stands. If they leave it out, a
  course will do only for one month of assisting.
- A required license is a gap unless the veteran recorded it under its current name and it hasn't
  expired. A veteran is shown as qualified exactly if there's no gap.

*Training*
- A condition is met exactly if the veteran holds its license today, or has confirmed the work that
  it asks for. A course is waived exactly if they meet one in its `waived_by`. It's open exactly if
  they meet all of its `requires`, and each prerequisite is finished, waived or open.
- A route has a course for every gap that some open course would close, and lists just the other
  gaps in `no_course_for`. The exception is a missing license that the veteran has already finished
  a course for: it needs no course, and isn't in that list. If their record of it, under its current
  name, has expired, that only goes for a course finished in the month of the expiry or later.
- A waiver closes no gap, and doesn't count as finishing a course for a license.
- In every route, including a suggested course's, each course is open and comes once, and the hours
  are the sum of its courses'. Each prerequisite comes earlier, unless it's finished or waived and
  isn't in the route.
- `waived` names exactly the direct prerequisites of a route's courses that are neither finished nor
  in it, each with the first condition in its `waived_by` that's met.
- Each course in `blocked_by` is one whose `requires` the veteran fails, with just the conditions
  that they don't meet. That it has the right courses is only tested.

*Statements and the résumé*
- Only a confirmed duty has a draft. It starts with the veteran's own words, or else the
  counselor's, and then the months that the duty covers, each once. If those words fail the check of
  wording, the duty is in `withheld` instead, and otherwise it always has a draft.
- Saving or deleting a veteran's own words changes nothing else in their profile, not even an
  approval, and changes no gap. Unless they're replaced or deleted, the words stay exactly as long
  as some answer about their duty does.
- A résumé has exactly the current drafts that were approved word for word, the skills of those
  duties, and the licenses that are held today. But a skill's name that fails the check of wording
  is left out, there and in the list of skills.

### Only tested

- The check of wording catches the names and words that it should. So it isn't proved that a
  statement or a skill's name never reads as a license.
- Every request refuses invisible text as it does blank text.
- Saved wording is withheld exactly if the catalog would refuse it now. Withholding looks titles up
  in an index, which is compared with the check that an edit gets. That, and the order of
  `withheld`, are tried on data from a stand-in for an earlier version.
- A change to a profile is stored, and loses nothing else in it. Deleting an answer, an approval or
  a license takes it away, and postings and finished courses are saved as sent.
- The code between a request and the proved functions is right, including src/routes/own.stet,
  through which the handlers under /me reach the data. The three files src/*_model.tests compare the
  server's skills, gaps, routes, waivers, blocked courses and résumés with plain models.
- A condition is read and shown as described above. `waived`, `blocked_by` and `unmet` are in order,
  and the first two name no course twice.
- The catalog accepts every edit that keeps its rules, and a profile accepts the valid ones, up to
  their quotas.
- A route has no needless course, such as a second one for a license, and takes the fewest hours if
  it says `is_shortest`. Two courses in a route keep their order when the prerequisite between them
  is finished or waived.
- The right questions, occupations and suggested courses are chosen, in the right order.
- A statement tells truly of recency and independence, and `is_own` says whose words it has. The
  right requests to reword one are refused, and own words can be read back.
- Rewording leaves the list of skills, the questions, the shortlist and every route unchanged.
- Only an admin appoints counselors, and no reply tells anyone else of a veteran's record.
- The data survives crashes and races. test/largest.stet runs the built server on a full profile and
  a large catalog.
