# Notes

## Rules that must always hold
1. I'm credited with a skill only from a duty that I confirmed. My job title, a duty that I denied
   and a course that I took credit nothing.
2. No month of my experience is counted twice, however my postings and duties overlap.
3. A training route never sends me to a course before a prerequisite that's in the route, even one
   that's waived or that I'm taking again. It closes every gap that an open course can, in the hours
   that it says.
4. I'm never sent to a course whose `requires` I don't meet today.
5. A route skips a prerequisite only if I finished it, or if my confirmed work or a license that I
   hold waives it. It names each waiver, and a waiver never closes a gap.
6. My experience is never presented as a license that I don't hold. So wording that the catalog
   would refuse never reaches my drafts, my skills or my résumé, whoever wrote it and whenever it
   was saved.
7. My résumé has no statement that I didn't approve, word for word, even if the words are my own.
   It has no skill but those of its statements.
8. Rewording a statement changes none of my skills, months, questions, gaps or routes.
9. Only I can see or change my record, including my own words. Only counselors can change the
   catalog.
10. The catalog has no missing reference, and no cycle of prerequisites.
11. A course that I recorded never counts as a different course.
12. A course that I finished before the month in which my license expired never stands as my
    training for that license.
13. When a counselor saves an occupation, a course stands in for more than a month of work, or for
    more than assisting, only if they said so.

## Other rules
These are the rules that neither SPEC.md nor README.md gives.

### A veteran's record
- A stint counts its first and last months in full. No month is before 1900, and only a posting's
  end may be in the future. A license is valid through its expiry day, in UTC.
- Correcting a posting's dates is refused if an answer would fall outside them. Removing a posting
  removes its answers.
- A veteran may confirm any duty in the catalog, even one that their specialty isn't asked about.
- A record of a license or a course takes the name that the entry has when it's recorded. It counts
  again if a renamed entry gets that name back.

### Questions and the shortlist
- Questions are ordered by what the best answer would do: the occupations that it would leave with
  no gap, then the share of gaps that it would close, then whether it would meet a skill condition
  that's now unmet, in either list of any course. Those that help with none are asked last.
- The shortlist has up to ten occupations that ask for a skill in which the veteran has some
  experience or training. It prefers those with the fewest gaps that no course closes, and then the
  fewest hours.
- Up to ten courses are suggested, each closing gaps in two or more different skills or licenses of
  the shortlist.

### Training
- A requirement that a finished course meets is shown as met by training. The course never reaches
  the résumé.
- A course only prepares for a license, which stays in `missing_licenses` until it's recorded. A
  course that no longer prepares for a lapsed license is still finished in every other way.
- A course's conditions are judged afresh at each request. A list of them may repeat a condition, or
  name a skill twice.
- Anyone may record a closed course as finished. It then counts, but it isn't taken again.
- A waived prerequisite is skipped even if it's closed, and puts no occupation on the shortlist.
  `waived` has each course once, in order of id.
- `blocked_by` looks at the course and all that would have to be taken first, even behind a closed
  one. It's in order of id, with each course's unmet conditions in the counselor's order.

### Statements
- An approval counts only while the draft has the same text, and counts again if that text comes
  back, as it does when own words are deleted or withheld words come to pass.
- A veteran's own words are kept while they have any answer about the duty, even a denial or one
  that no longer counts. They can be read or deleted while there's no draft. A counselor's change to
  the statement doesn't replace them.
- Wording is withheld for as long as the catalog would refuse it, and no longer. A withheld duty has
  no draft, so approving it gets 404, and it puts no skill on the résumé. The counselor's words
  don't stand in for withheld own words until the veteran deletes those. The catalog still shows its
  own withheld wording, and withholding changes no credit, months, questions, gaps or routes.

### The check of wording
- It also refuses a word such as "licensed", "certified" or "registered", even inside a longer one
  such as "recertified", or spelled by whole words across a space, as in "certi fied".
- A license that a skill's name or a duty's statement names can't be listed until that's reworded. A
  veteran's own words never stop one from being listed, and aren't logged when they're withheld.
- Any punctuation ends a word, except a hyphen or a dash from a lone letter to a number, as in
  "E-5". Where no space is crossed, "E" and "5" still count apart.
- Digits among a license's initials are passed over, as in "EMT-1", and a possessive's s isn't an
  initial.
- Two neighboring parts of a license's name, between round brackets, slashes or " - ", each count as
  the name if one is the other's first letter and some more of its letters in order, as in
  "Paramedic (PMD)".
- "And" in a name is the same as "&". A final plus sign is part of the name, so "Security+" doesn't
  rule out "security".
