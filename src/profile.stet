// What one veteran has told the service. Skills, routes and the résumé are worked out from this
// whenever they're asked for, so none of them can outlast a correction.
import error
import json { Json }
import time
import server/store
import ./entries { CourseId, DutyId, Independence, LicenseId, SpecialtyId }
import ./months { Month }
import ./text_types { Name, Sentence }

const max_postings = 50
const max_answers = 1_000
const max_licenses = 100
const max_courses = 500

pub type PostingId = distinct Text

pub data Posting {
  title: Name,
  specialty: SpecialtyId? = none,  // none if the catalog doesn't have it
  from: Month,
  to: Month? = none,  // none while it goes on
} where from <= (to else from), "can't end before it starts"

pub Posting is Json

// Some months in which a duty was performed, including the first and the last.
pub data Stint { from: Month, to: Month, independence: Independence }
  where from <= to, "can't end before it starts"

pub Stint is Json

pub type Stints = List<Stint> where it.size <= 10, "must be at most 10 stints"

// What a veteran said about one duty in one posting.
pub data Answer is Json {
  posting: PostingId,
  duty: DutyId,
  question: Sentence,  // as it was worded when they answered
  performed: Stints,   // empty if they never did
}

spec fn is_same_question(a: Answer, b: Answer) -> Bool {
  a.posting == b.posting and a.duty == b.duty
}

// A denial takes the place of a confirmation, and doesn't sit beside it.
spec fn has_one_answer_each(answers: [Answer]) -> Bool {
  every i in 0..answers.size {
    every j in 0..i { not is_same_question(answers[i], answers[j]) }
  }
}

fn Posting.spans(self, stints: [Stint]) -> Bool {
  stints.all(stint => @from <= stint.from and stint.to <= (@to else stint.to))
}

pub data Holding {
  name: Name,           // as the license was named when the veteran recorded it
  expires: time.Date?,  // its last valid day
}

pub data Completion {
  name: Name?,      // as the course was named when the veteran recorded it, if that was saved
  finished: Month,  // the last time that they took it
}

// What a veteran has put in place of the counselor's statement, for each duty that they reworded.
pub type OwnWords = Map<DutyId, Sentence>

spec fn is_answered(answers: [Answer], duty: DutyId) -> Bool {
  any answer in answers { answer.duty == duty }
}

spec fn rewords_only_answered(profile: Profile) -> Bool {
  every duty, _ in profile.own_words { is_answered(profile.answers, duty) }
}

pub type Profile {
  pub readonly postings: Map<PostingId, Posting> = Map(),
  pub readonly answers: List<Answer> = [],
  pub readonly licenses: Map<LicenseId, Holding> = Map(),
  pub readonly approved: Map<DutyId, Text> = Map(),  // the résumé statement for each duty

  // A Completion is saved in these two halves, because the first profiles had only the months, and
  // what's saved has to keep its shape. Only this module sees them apart.
  courses: Map<CourseId, Month> = Map(),
  course_names: Map<CourseId, Name> = Map(),

  // These are kept even while their duty has no draft.
  pub readonly own_words: OwnWords = Map(),
}
  // No duty is performed outside its posting.
  claim every answer in @answers {
    @postings.get(answer.posting) is some(posting) and posting.spans(answer.performed)
  }

  claim every method {
    if has_one_answer_each(old @answers) { has_one_answer_each(@answers) }
  }

  // Nothing is confirmed, approved or recorded as the side effect of another change.
  claim every method except [put_answer] {
    every answer in @answers { (old @answers).has(answer) }
  }

  claim every method except [approve] {
    every duty, text in @approved { (old @approved).get(duty) == text }
  }

  claim every method except [put_license] {
    every id, holding in @licenses { (old @licenses).get(id) == holding }
  }

  claim every method except [reword] {
    every duty, words in @own_words { (old @own_words).get(duty) == words }
  }

  // A veteran's own words last for as long as some answer about their duty does, and no longer.
  claim every method except [reword, forget_own_words] {
    every duty, words in old @own_words {
      if is_answered(@answers, duty) { @own_words.get(duty) == words }
    }
  }

  claim every method {
    if rewords_only_answered(old self) { rewords_only_answered(self) }
  }

pub Profile is store.Row
pub Profile is Equal

pub fn Profile.new() -> Profile {
  claim result.answers.is_empty() and result.approved.is_empty() and result.licenses.is_empty()
  claim result.own_words.is_empty()

  Profile {}
}

pub fn Profile.put_posting(edit self, id: PostingId, posting: Posting, now: Month) {
  check_not_future("from", posting.from, now)
  check_room(@postings.has(id), @postings.size, max_postings)
  if @answers.any(answer => answer.posting == id and not posting.spans(answer.performed)) {
    fail error.conflict("an answer has months outside these dates", code: "outside_posting")
  }

  @postings[id] = posting
}

pub fn Profile.remove_posting(edit self, id: PostingId) {
  if not @postings.has(id) { fail error.not_found() }
  @postings.retain((other, _) => other != id)
  @answers.retain(answer => answer.posting != id)
  @forget_unanswered_duties()
}

// Replaces any earlier answer about the same duty in the same posting.
pub fn Profile.put_answer(edit self, answer: Answer, now: Month) {
  claim every saved in @answers { saved == answer or (old @answers).has(saved) }
  claim if succeeds {
    @answers.has(answer) and every stint in answer.performed { stint.to <= now }
  }

  if not error.found(@postings.get(answer.posting)).spans(answer.performed) {
    fail error.bad_request("those months are outside the posting", code: "outside_posting")
  }

  for at, stint in answer.performed { check_not_future("performed[{at}].to", stint.to, now) }
  earlier = @find_answer(answer.posting, answer.duty)
  check_room(earlier is not none, @answers.size, max_answers)
  if earlier is some(at) { @answers[at] = answer } else { @answers.push(answer) }
}

pub fn Profile.remove_answer(edit self, posting: PostingId, duty: DutyId) {
  @answers.remove(error.found(@find_answer(posting, duty)))
  @forget_unanswered_duties()
}

fn Profile.find_answer(self, posting: PostingId, duty: DutyId) -> Size? {
  @answers.find_where(answer => answer.posting == posting and answer.duty == duty)
}

pub fn Profile.put_license(edit self, id: LicenseId, holding: Holding) {
  claim every other: LicenseId {
    @licenses.get(other)
      == if succeeds and other == id { some(holding) } else { (old @licenses).get(other) }
  }

  check_room(@licenses.has(id), @licenses.size, max_licenses)
  @licenses[id] = holding
}

pub fn Profile.remove_license(edit self, id: LicenseId) {
  _ = error.found(@licenses.swap_remove(id))
}

pub fn Profile.completion(self, id: CourseId) -> Completion? {
  // Other claims read the record through this function, so they'd miss a slip in it.
  claim result?.finished == @courses.get(id)
  claim if result is some(recorded) { recorded.name == @course_names.get(id) }

  finished = try @courses.get(id)
  Completion { name: @course_names.get(id), finished }
}

pub fn Profile.completions(self) -> Map<CourseId, Completion> {
  claim every id: CourseId { result.get(id) == @completion(id) }

  var joined = Map<CourseId, Completion>()
  for id, finished in @courses {
    joined[id] = Completion { name: @course_names.get(id), finished }
  }

  joined
}

pub fn Profile.put_course(edit self, id: CourseId, name: Name, finished: Month, now: Month) {
  check_not_future("finished", finished, now)
  check_room(@courses.has(id), @courses.size, max_courses)
  @courses[id] = finished
  @course_names[id] = name
}

pub fn Profile.remove_course(edit self, id: CourseId) {
  _ = error.found(@courses.swap_remove(id))
  _ = @course_names.swap_remove(id)
}

pub fn Profile.approve(edit self, duty: DutyId, statement: Str) {
  claim @approved.get(duty) == statement
  claim every other: DutyId {
    other == duty or @approved.get(other) == (old @approved).get(other)
  }

  @approved[duty] = statement
}

pub fn Profile.withdraw_approval(edit self, duty: DutyId) {
  _ = error.found(@approved.swap_remove(duty))
}

pub spec fn differ_only_in_own_words(a: Profile, b: Profile) -> Bool {
  identical(a, Profile { ..b, own_words: a.own_words })
}

pub fn Profile.reword(edit self, duty: DutyId, words: Sentence) {
  require @answers.any(answer => answer.duty == duty)
  claim differ_only_in_own_words(self, old self)
  claim every other: DutyId {
    @own_words.get(other) == if other == duty { some(words) } else { (old @own_words).get(other) }
  }

  @own_words[duty] = words
}

pub fn Profile.forget_own_words(edit self, duty: DutyId) {
  claim fails == not (old @own_words).has(duty)
  claim differ_only_in_own_words(self, old self)
  claim every other: DutyId {
    @own_words.get(other) == if other == duty { none } else { (old @own_words).get(other) }
  }

  _ = error.found(@own_words.swap_remove(duty))
}

// This also keeps the approvals and the veteran's own words within the quota of answers.
fn Profile.forget_unanswered_duties(edit self) {
  answered = Set.of(@answers.map(answer => answer.duty))
  @approved.retain((duty, _) => answered.has(duty))
  @own_words.retain((duty, _) => answered.has(duty))
}

fn check_not_future(field: Str, month: Month, now: Month) {
  if month > now {
    fail error.with_field(error.bad_request("can't be in the future", code: "future"), field)
  }
}

fn check_room(is_replacing: Bool, count: Int, limit: Int) {
  if count >= limit and not is_replacing {
    fail error.conflict("you can have at most {limit} of these", code: "full")
  }
}
