# Reviews

## 2027-01-09, of 6fe4507

One bug. All that's below was seen in the built server. "Ann" starts from the sample catalog, with a
posting from 2020-01 to 2023-12, and has confirmed `engines` for 2021-01 to 2023-12, independent.

### Bug: a license that's listed beside its abbreviation can still word a veteran's experience

**Input.** A counselor sends `PUT /catalog/licenses/emt` with
`{"name":"Emergency Medical Technician - Basic (EMT-B)"}`. Ann, who holds no license, sends
`PUT /me/statements/engines/wording` with `{"words":"Served as an EMT-B"}`, and approves the draft.

**Right answer.** 400 `names_license`. NOTES.md says "A name that's beside its abbreviation, as in
"Emergency Medical Technician (EMT)", counts as both", and rule 4 says that experience is never
presented as a license that isn't held. The server does answer 400 if the name is listed as
"Emergency Medical Technician-Basic (EMT-B)", with no spaces around the hyphen.

**What it did.** 204. Her résumé then has "Served as an EMT-B (36 months working independently, most
recently in December 2023)", with `licenses: []`. A counselor's duty statement or skill name with
those words gets 200 too. Nothing warns the counselor that the license isn't guarded.

Each of these does the same, for own words, a duty and a skill:

| The license's name | Words that get through |
|-|-|
| Emergency Medical Technician - Basic (EMT-B) | Served as an Emergency Medical Technician - Basic |
| Licensed Practical/Vocational Nurse (LPN) | Worked as an LPN |
| EMT – Emergency Medical Technician (with an en dash) | Served as an EMT |
| Emergency Medical Technician, EMT | Served as an EMT |
| EMT: Emergency Medical Technician | Served as an EMT |
| Emergency Medical Technician [EMT] | Served as an EMT |

Under the last four names, the own words "Served as an Emergency Medical Technician" get 204 as well.

### For the owner to decide

These follow README.md and NOTES.md, or aren't settled by them, but could hurt a user.

1. **A veteran can put an unlisted title on her résumé, and no counselor sees it.** Ann's "Served as
   a paramedic" and "NREMT medic" both reach it. "Licensed" is accepted with a Cyrillic і, or in the
   bold letters that people paste from social sites. So is "Served as an EMT" if the license is
   listed only as "Texas Emergency Medical Technician (EMT)". Should a résumé mark own words as hers?
2. **Honest words are refused, and the reply doesn't say which word is at fault.** "Handled
   registered mail", "Installed EMT conduit" and "Drove ambulances with EMTs" get 400. Listing
   "Physician Assistant (PA)" rules out "Fixed PA systems", and "Doctor of Osteopathy (DO)" rules out
   "Trained others to do repairs", for everyone.
3. **Listing a license takes approved own words away, and she can't read them to mend them.** Ann
   approves "Worked as a paramedic", and a counselor lists "Paramedic". She then has no draft, no
   route shows her words, and sending others gets 404 until she deletes them.
4. **A license that lapsed long ago needs no training.** Ann finished `cdl-prep` in 1995-01, and her
   `cdl` expired in 2000. `truck-driver` has it in `missing_licenses`, but its route is 0 hours, with
   nothing in `no_course_for`. Those are the two things that the shortlist ranks by.
5. **A counselor can add a skill to an approved résumé.** Adding `hydraulics` to the duty `engines`
   puts "Hydraulic systems" on Ann's at once, though she was only asked about diesel engines. And if
   two of her skills have the same name, the résumé lists it twice.
6. **Own words can give other months than her answers do.** "Led 40 mechanics (240 months leading
   others)" reaches her résumé, just before the real "(36 months working independently, …)".
7. **Invisible words don't count as blank.** One zero-width space (U+200B) gets 204, and once it's
   approved her statement shows only the part in brackets. U+FEFF, U+2060 and U+3164 get 204 too.
8. **The only admin can leave,** by `DELETE /me`. Anyone can then join as "admin", though with no
   role, and a restart adds no admin until `ADMIN_NAME` is changed. The log says so.

### What else was tried, with no bug found

- 1,500 random catalogs and profiles, against a separate brute-force model: skills and months, the
  order of questions, gaps, shortest routes, waivers, blocked courses, the shortlist, suggested
  courses, and the months in drafts.
- Edges: a license that expires today or yesterday, the years 1899, 1900 and 9999, future months,
  300 characters of emoji, line breaks, and misspelled, repeated or null fields.
- A stranger, another veteran, a dismissed counselor, a reused name, and a repeated idempotency key.
- Callers at once: 70 postings against the quota of 50, two courses that would make a cycle, and
  rewording against approving.
- A restart after SIGKILL and SIGTERM kept everything. A second server on the same data, and a
  journal that was cut in half, were both refused.
- 5,000 duties, licenses, courses and occupations, with 1,000 answers. Also routes through a chain
  of 2,500 prerequisites. The slowest read took half a second.

Data that an earlier version saved wasn't tried.

## 2027-01-09, a second review, of 5c4d231

The code is the same as at the review above, so its bug is still open. This one looked elsewhere,
and found one more, which is smaller. All that's below was seen in the built server, with the same
Ann.

### Bug: two ordinary words that happen to be side by side are taken for a license

**Input.** Ann sends the own words "Served as E-5 team leader in the motor pool", and approves the
draft, which reaches her résumé. A counselor then sends `PUT /catalog/licenses/ase` with
`{"name":"Automotive Service Excellence (ASE)"}`.

**Right answer.** Her résumé stays as it was. NOTES.md only rules out wording that has a listed
license's name or alias, or a word such as "registered". Hers has none: E-5 is her pay grade. Unlike
"PA systems" in point 2 above, no word of it is at fault, and no reader would see a license there.

**What it did.** Her résumé lost the statement and its skill, and `engines` is in `withheld`. Once
she has deleted her words, sending them again gets 400 `names_license`, and so does a duty or a
skill that has them. If a duty had them first, the counselor can't list the license: that gets 409
`in_use`. "Served as an E-5 team leader in the motor pool" passes all of these.

These get the same 400, as own words, a duty or a skill. The last two need only the sample catalog.

| Words | The license that's added |
|-|-|
| Serviced the engines of a P-3 Orion | Airframe and Powerplant (A&P) |
| Kept the document register, editing entries daily | none |
| Helped soldiers register educational benefits | none |

### For the owner to decide

These follow README.md and NOTES.md, or aren't settled by them, but could hurt a user.

1. **One month of recent work makes old work count as recent.** A medic treated casualties from
   1995-01 to 1995-11, and again in 2024-01. `emt-basic` waives `cpr` for her, and the school is
   shown `{"skill":"trauma","months":12,"within_months":36}`. That reads as 12 months in the last
   36, and she has one at most.
2. **The shortlist can miss the quickest occupation.** List 50 occupations that each lack only the
   `cdl`. Ann is shown ten of them, at 160 hours each. `equipment-technician` takes her 70 hours,
   but has two gaps, so it's left out, and nothing says so.
3. **A route with `is_shortest: false` can be over twice too long.** An occupation has 30 gaps. Each
   has a 30-hour course, a 31-hour one, and a 4-hour one behind a shared prerequisite of 40 hours.
   The route is 368 hours where 160 would do, and the search gave up within 2 ms. With 20 such gaps
   it finds the shortest.
4. **A counselor's invisible edit empties résumés, and nobody is told.** Adding a space to the end
   of the question of `engines` takes Ann's statement and skill away, and `/me/answers` still lists
   her answer as before. Curling the apostrophe in "Commercial Driver's License" takes that license
   off her résumé. The counselor gets a plain 200 for each.
5. **Saying no uses up the quota of answers.** With 8 postings and 130 duties that everyone is asked
   about, a veteran gets 409 `full` after denying 125, while the interview goes on asking. Removing
   a denial to make room brings its question back.
6. **There's no route to change or reset a password,** and none for an admin to remove a member. So
   a forgotten password loses a veteran's record, which then can't be deleted either.
7. **Leaving doesn't erase a record from the disk at once.** Ann's own words were still readable in
   the data folder 20 seconds after `DELETE /me`. They were gone after a restart.
8. **A specialty can be removed while postings name it.** Giving such a posting an end date then
   gets 400 `unlisted`, unless the veteran drops or changes its specialty.

### What else was tried, with no bug found

- Data saved by builds of 06e2eae, 3aec2cd, 2e3c11a, d67827f and f6f9bef, each stopped by SIGTERM
  and by SIGKILL. All of it opened, with its sessions and roles. After SIGTERM, 17 replies were
  compared for each, and differed only as NOTES.md says, or by a new field. Each old build refused
  the upgraded data, and left it whole.
- 6,000 drawn texts, as licenses were listed, renamed and removed and the server was killed: own
  words and a skill's name always got the same verdict. Ligatures and full-width letters are caught.
- 60 random catalogs of 120 courses, in 22 of which the search ran out. Every route was complete,
  had no needless course, and kept its order across waived prerequisites.
- Callers at once: removing a skill against naming it in a condition, listing a license against
  wording a duty with it, shortening a posting against answering in it, and leaving against saving.
- One idempotency key from two members, for two requests, and across a kill. A catalog's cursor
  across a restart and a deletion. Odd member names, dates, numbers and conditions.
- Storage: a write that the disk refuses gets 507, and a data folder that's replaced while in use
  gets 503. Neither lost a write that had been accepted. A folder behind a link works, and is locked.
- 5,000 skills, duties, courses and occupations, with a profile of 1,000 answers, own words and
  approvals, in 300 emoji each. The slowest read was `/me/questions`, at 1.1 s. 48 of those at once
  took 18 s, all got 200, and a write among them took 0.07 s.

A day or a month ending while the server runs wasn't tried.
