# Notes

## Rules that must always hold
1. I'm credited with a skill only from a duty that I confirmed. My job title, a duty that I denied
   and a course that I took credit nothing.
2. No month of my experience is counted twice, however my postings and duties overlap.
3. A training route never sends me to a course before a prerequisite that's in the route, even one
   that's waived or that I'm taking again. It closes every gap that an open course can, in the hours
   that it says.
4. My experience is never presented as a license that I don't hold.
5. My résumé has no statement that I didn't approve, word for word, and no skill but theirs.
6. Only I can see or change my record, and only counselors can change the catalog.
7. The catalog has no missing reference, and no cycle of prerequisites.
8. Wording that the catalog refuses never reaches my drafts, my skills or my résumé, whenever it was
   saved.
9. A course that I recorded never counts as a different course.
10. In an occupation that's saved from now on, a course stands in for more than a month of work, or
    for more than assisting, only if a counselor said so.
11. I'm never sent to a course whose `requires` I don't meet today.
12. A route skips a prerequisite only if I finished it, or if my confirmed work or a license that I
    hold waives it, and it names each waiver.
13. A waiver never closes a gap.
14. Only I can read my own words. They reach my résumé only once I've approved them, and refused
    ones never reach my drafts or my résumé.
15. Rewording a statement changes none of my skills, months, questions, gaps or routes.
16. A course that I finished before the month in which my license expired never stands as my training
    for that license.

## Other rules
- Everything is on the veteran's word. Nobody verifies a duty, a license or a finished course.
- Counselors can't see a veteran's record.
- A stint counts its first and last months in full. No month is before 1900, and only a posting's
  end may be in the future. A license is valid through its expiry day, in UTC.
- Correcting a posting's dates is refused if an answer would fall outside them. Removing a posting
  removes its answers.
- A veteran may confirm any duty in the catalog, even one that their specialty isn't asked about.
- Any change to a duty's question, even a typo's mend, stops its answers from counting, and it's
  asked again. Likewise, a renamed license or course has to be recorded again. Changing the skills
  of a duty or a course applies at once to everyone who has done it.
- A record of a license or a course takes the name that the entry has when it's recorded.
- A finished course that was saved without its name counts for nothing until it's recorded again.
  It's still listed, with `counts: false`.
- An approval counts only while the draft has the same text, whoever worded it. Sending or deleting
  one's own words neither gives nor removes an approval, so it counts again if that text comes back.
- A veteran's own words are kept while they have any answer about the duty, even a denial or one
  that no longer counts, and are forgotten with the last one. They can be read or deleted while
  there's no draft. A counselor's change to the statement doesn't replace them.
- Questions are ordered by what the best answer would do: the occupations that it would leave with
  no gap, then the share of gaps that it would close, then whether it would meet a skill condition
  that's now unmet, in either list of any course. Those that help with none are asked last.
- For a requirement, only work that was independent enough counts, toward both its months and its
  recency. `within_months` limits how long ago the latest such month, or the course, may be.
- A finished course may meet a requirement that has `accepts_training`, which is then shown as met
  by training. It never credits a skill, and never reaches the résumé.
- If a counselor leaves out `accepts_training`, it's true only for a requirement of one month at
  `assisted`, whatever its `within_months`. A value that's sent stands, and a saved one is kept.
- A course's conditions are judged afresh at each request. Only confirmed work meets a skill
  condition, and only holding a license meets one for a license. No course meets either, finished or
  planned. A list may repeat a condition, or name a skill twice.
- A course is open to a veteran who meets its `requires`, if each prerequisite is finished, waived or
  open. A closed course is in no route or suggestion, and a gap that only closed courses would close
  is in `no_course_for`. Anyone may record one as finished, and it counts, but it isn't taken again.
- A waived prerequisite is skipped even if it's closed, and its own prerequisites aren't needed on
  its account. Waived isn't finished: it meets no requirement, prepares for no license, and puts no
  occupation on the shortlist. A route that uses that course to close a gap takes it in full.
- `waived` has each direct prerequisite of a route's courses that's neither finished nor in the
  route, once, in order of id, with the first condition in its `waived_by` that the veteran meets.
- `blocked_by` looks at the course and all that would have to be taken first, even behind a closed
  one. It has those whose own `requires` fail, in order of id, with their unmet conditions in the
  counselor's order.
- The shortlist has up to ten occupations that ask for a skill in which the veteran has some
  experience or training. Of the 50 closest by gaps, it prefers those with the fewest gaps that no
  course closes, and then the fewest hours.
- Up to ten courses are suggested, each closing gaps in two or more different skills or licenses of
  the shortlist.
- A course only prepares for a license, which stays in `missing_licenses` until it's recorded. Once
  the veteran has finished such a course, routes include no other for that license.
- But if their record of the license, under its current name, has expired, only a course finished in
  the month of that expiry or later prepares them for it. Otherwise routes and suggestions may send
  them to the same course again. In every other way it's still finished.
- The search for a route has a budget. If it runs out, the route is still complete and has no course
  that could be left out, but has `is_shortest: false`.
- A skill's name or a duty's statement can't have a listed license's name or alias, or a word such
  as "licensed", "certified" or "registered", even inside a longer one such as "recertified". A
  license that one of them names can't be listed until that's reworded.
- Across a space, only whole words are put together to spell a license, or a form of such a word, as
  in "fire fighter" or "certi fied". Any punctuation ends a word, except a hyphen or a dash from a
  lone letter to a number, as in "E-5". So "3-D" and "e-mail" are each two words. Where no space is
  crossed, "E" and "5" still count apart.
- A license's initials and the rest of its name each count as its name, as README.md says. Digits
  among the initials are passed over, as in "EMT-1", and a possessive's s isn't an initial.
- So do two neighboring parts between round brackets, slashes or " - ", if one is the other's first
  letter and some more of its letters in order, as in "Paramedic (PMD)".
- "And" in a name is the same as "&". A final plus sign is part of the name, so "Security+" doesn't
  rule out "security".
- Such wording may have been saved before it was refused. It's withheld for as long as the catalog
  would refuse it, and no longer. The catalog still shows it, and the server logs it as it starts.
- A skill's name, a statement or own words that were saved with only invisible characters are
  withheld too. Other such text is shown as it was saved, but can't be sent again, so a duty with
  such a question can't be answered until a counselor mends it.
- A veteran's own words get 400 if the catalog would refuse them as a statement, even for a license
  that the veteran holds. They don't stop a counselor from listing a license that they name. They're
  then withheld in the same way, but not logged, and the counselor's words don't come back until the
  veteran deletes their own.
- A duty is withheld by the words that its draft would have: the veteran's own, or else the
  counselor's. It then has no draft, so approving it gets 404, and it puts no skill on the résumé.
  It can still be reworded. An earlier approval counts again if the same words come to pass.
- A skill whose name is withheld is left off the résumé, and is listed without a `name`. Withholding
  changes no credit, months, questions, gaps or routes.
- Quotas: 5,000 catalog entries of each kind, and for each veteran 50 postings, 1,000 answers, 100
  licenses and 500 courses. A write that would pass one gets 409.
