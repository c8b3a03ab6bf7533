# Notes

## Open questions
- **Can a course stand in for experience?** The spec credits a skill only from a duty, yet has
  courses close gaps. Here a finished course never credits a skill and never reaches the résumé. It
  can meet an occupation's requirement, which is then shown as met by `training`. A counselor can
  turn that off for each requirement.
- **Does anyone verify what a veteran says?** Here nobody does. Duties, licenses and finished
  courses are taken on the veteran's word.
- **May counselors see a veteran's record?** The spec only has them keep the catalog, so they can't.
- **What can a course require?** Here only other courses, and neither experience nor a license
  waives one.
- **Should wording that's now refused be hidden until it's mended?** Here an entry that was saved
  before the check caught it is only logged, so it can still break rule 4. Hiding it would take
  approved statements off résumés without notice.
- **Should someone review a duty's wording?** The check accepts "Lic. electrician", "Chartered
  engineer", "notaries" beside the license "Notary", "paramedic" beside "Paramedic License", and
  look-alike letters. An alias catches each that a counselor thinks of. An alias that's also a plain
  word, such as "DO", rules that word out.
- **Should a rename cost veterans their record of a course or a license?** Here it does, even for a
  typo, since a rename can't be told from a replacement. And a record takes the name that the entry
  has at that moment, even if it was renamed since the veteran read it.
- **Is a nearly shortest route enough?** From about ten gaps, with several courses for each, the
  search often runs out of budget. Routes in trials were then up to 14% longer than the shortest.

## Rules that must always hold
1. I'm credited with a skill only from a duty that I confirmed. My job title, a duty that I denied
   and a course that I took credit nothing.
2. No month of my experience is counted twice, however my postings and duties overlap.
3. A training route never sends me to a course before its prerequisites, even one that I'm taking
   again, and leaves none out. It closes every gap that a course can, in the hours that it says.
4. My experience is never presented as a license that I don't hold.
5. My résumé has no statement that I didn't approve, word for word, and no skill but theirs.
6. Only I can see or change my record, and only counselors can change the catalog.
7. The catalog has no missing reference, and no cycle of prerequisites.

## Other rules
- A stint counts its first and last months in full. No month is before 1900, and only a posting's
  end may be in the future. A license is valid through its expiry day, in UTC.
- Correcting a posting's dates is refused if an answer would fall outside them. Removing a posting
  removes its answers.
- A veteran may confirm any duty in the catalog, even one that their specialty isn't asked about.
- Any change to a duty's question, even a typo's mend, stops its answers from counting, and it's
  asked again. Likewise, a renamed license or course has to be recorded again. Changing the skills
  of a duty or a course applies at once to everyone who has done it.
- A finished course that was saved without its name counts as whichever course has its id.
- An approval counts only while the draft has the same words.
- Questions are ordered by what the best answer would do: the occupations that it would leave with
  no gap, then the share of gaps that it would close. Those that help with none are asked last.
- For a requirement, only work that was independent enough counts, toward both its months and its
  recency. `within_months` limits how long ago the latest such month, or the course, may be.
- The shortlist has up to ten occupations that ask for a skill in which the veteran has some
  experience or training. Of the 50 closest by gaps, it prefers those with the fewest gaps that no
  course closes, and then the fewest hours.
- Up to ten courses are suggested, each closing gaps in two or more different skills or licenses of
  the shortlist.
- A course only prepares for a license, which stays in `missing_licenses` until it's recorded. Once
  the veteran has finished such a course, routes include no other for that license.
- The search for a route has a budget. If it runs out, the route is still complete and has no course
  that could be left out, but has `is_shortest: false`.
- A skill's name or a duty's statement can't have a listed license's name or alias, or a word such
  as "licensed", "certified" or "registered", even inside a longer one such as "recertified". A
  license that one of them names can't be listed until that's reworded.
- A name that's beside its abbreviation, as in "Emergency Medical Technician (EMT)", counts as both.
  "And" in a name is the same as "&". Any other short form has to be listed as an alias. A final
  plus sign is part of the name, so "Security+" doesn't rule out "security".
- Such wording may have been saved before it was refused. The server logs each of those entries as it
  starts, and goes on showing it until a counselor rewords it.
- Quotas: 5,000 catalog entries of each kind, and for each veteran 50 postings, 1,000 answers, 100
  licenses and 500 courses. A write that would pass one gets 409.
