# Reviews

## 2027-01-09, of 6fe4507

One bug. All that's below was seen in the built server. "Ann" starts from the sample catalog, with a
posting from 2020-01 to 2023-12, and has confirmed `engines` for 2021-01 to 2023-12, independent.

### Bug: a license that's listed beside its abbreviation can still word a veteran's experience

**Input.** A counselor sends `PUT /catalog/licenses/emt` with
`{"name":"Emergency Medical Technician - Basic (EMT-B)"}`. Ann, who holds no license, sends
`PUT /me/statements/engines/wording` with `{"words":"Served as an EMT-B"}`, and approves the draft.

**Right answer.** 400 `names_license`. NOTES.md says "A name that's beside its abbreviation, as in
"Emergency Medical Technician (EMT)", counts as both", and rule 4 says that experience is never
presented as a license that isn't held. The server does answer 400 if the name is listed as
"Emergency Medical Technician-Basic (EMT-B)", with no spaces around the hyphen.

**What it did.** 204. Her résumé then has "Served as an EMT-B (36 months working independently, most
recently in December 2023)", with `licenses: []`. A counselor's duty statement or skill name with
those words gets 200 too. Nothing warns the counselor that the license isn't guarded.

Each of these does the same, for own words, a duty and a skill:

| The license's name | Words that get through |
|-|-|
| Emergency Medical Technician - Basic (EMT-B) | Served as an Emergency Medical Technician - Basic |
| Licensed Practical/Vocational Nurse (LPN) | Worked as an LPN |
| EMT – Emergency Medical Technician (with an en dash) | Served as an EMT |
| Emergency Medical Technician, EMT | Served as an EMT |
| EMT: Emergency Medical Technician | Served as an EMT |
| Emergency Medical Technician [EMT] | Served as an EMT |

Under the last four names, the own words "Served as an Emergency Medical Technician" get 204 as well.

### For the owner to decide

These follow README.md and NOTES.md, or aren't settled by them, but could hurt a user.

1. **A veteran can put an unlisted title on her résumé, and no counselor sees it.** Ann's "Served as
   a paramedic" and "NREMT medic" both reach it. "Licensed" is accepted with a Cyrillic і, or in the
   bold letters that people paste from social sites. So is "Served as an EMT" if the license is
   listed only as "Texas Emergency Medical Technician (EMT)". Should a résumé mark own words as hers?
2. **Honest words are refused, and the reply doesn't say which word is at fault.** "Handled
   registered mail", "Installed EMT conduit" and "Drove ambulances with EMTs" get 400. Listing
   "Physician Assistant (PA)" rules out "Fixed PA systems", and "Doctor of Osteopathy (DO)" rules out
   "Trained others to do repairs", for everyone.
3. **Listing a license takes approved own words away, and she can't read them to mend them.** Ann
   approves "Worked as a paramedic", and a counselor lists "Paramedic". She then has no draft, no
   route shows her words, and sending others gets 404 until she deletes them.
4. **A license that lapsed long ago needs no training.** Ann finished `cdl-prep` in 1995-01, and her
   `cdl` expired in 2000. `truck-driver` has it in `missing_licenses`, but its route is 0 hours, with
   nothing in `no_course_for`. Those are the two things that the shortlist ranks by.
5. **A counselor can add a skill to an approved résumé.** Adding `hydraulics` to the duty `engines`
   puts "Hydraulic systems" on Ann's at once, though she was only asked about diesel engines. And if
   two of her skills have the same name, the résumé lists it twice.
6. **Own words can give other months than her answers do.** "Led 40 mechanics (240 months leading
   others)" reaches her résumé, just before the real "(36 months working independently, …)".
7. **Invisible words don't count as blank.** One zero-width space (U+200B) gets 204, and once it's
   approved her statement shows only the part in brackets. U+FEFF, U+2060 and U+3164 get 204 too.
8. **The only admin can leave,** by `DELETE /me`. Anyone can then join as "admin", though with no
   role, and a restart adds no admin until `ADMIN_NAME` is changed. The log says so.

### What else was tried, with no bug found

- 1,500 random catalogs and profiles, against a separate brute-force model: skills and months, the
  order of questions, gaps, shortest routes, waivers, blocked courses, the shortlist, suggested
  courses, and the months in drafts.
- Edges: a license that expires today or yesterday, the years 1899, 1900 and 9999, future months,
  300 characters of emoji, line breaks, and misspelled, repeated or null fields.
- A stranger, another veteran, a dismissed counselor, a reused name, and a repeated idempotency key.
- Callers at once: 70 postings against the quota of 50, two courses that would make a cycle, and
  rewording against approving.
- A restart after SIGKILL and SIGTERM kept everything. A second server on the same data, and a
  journal that was cut in half, were both refused.
- 5,000 duties, licenses, courses and occupations, with 1,000 answers. Also routes through a chain
  of 2,500 prerequisites. The slowest read took half a second.

Data that an earlier version saved wasn't tried.
