# Notes

## Open questions
- **Can a course stand in for experience?** The spec credits a skill only from a duty, yet has
  courses close gaps. Here a finished course never credits a skill and never reaches the résumé. It
  can meet an occupation's requirement, which is then shown as met by `training`. A counselor can
  turn that off for each requirement.
- **Does anyone verify what a veteran says?** Here nobody does. Duties, licenses and finished
  courses are taken on the veteran's word.
- **May counselors see a veteran's record?** The spec only has them keep the catalog, so they can't.
- **What can a course require?** Here only other courses, and neither experience nor a license
  waives one.

## Rules that must always hold
1. I'm credited with a skill only from a duty that I confirmed. My job title, a duty that I denied
   and a course that I took credit nothing.
2. No month of my experience is counted twice, however my postings and duties overlap.
3. A training route never sends me to a course before its prerequisites, and leaves none out.
4. My experience is never presented as a license that I don't hold.
5. My résumé has no statement that I didn't approve, word for word.
6. Only I can see or change my record, and only counselors can change the catalog.
