import ./fixtures { month, posting_of, sample_catalog, stint_of, this_month }
import ./schooling { finished_courses }

fn answer_for(duty: Str, from: Str, to: Str) -> Answer {
  Answer { posting: "a", duty: DutyId(duty), question: "Q?", performed: [stint_of(from, to)] }
}

fn posted(from: Str, to: Str) -> Profile {
  var profile = Profile()
  profile.put_posting("a", posting_of("army-91b", from, to), this_month)
  profile
}

test "a duty is only performed during its posting" {
  var profile = posted("2020-01", "2020-12")
  (from, to) = each(("2019-12", "2020-12"), ("2020-01", "2021-01"))
  expect profile.put_answer(answer_for("d", from, to), this_month) fails error.Error {
    status: 400,
    ..,
  }

  expect profile.put_answer(answer_for("d", "2020-01", "2020-12"), this_month) succeeds
}

test "a posting may end in the future, but those months aren't experience yet" {
  var profile = posted("2027-01", "9999-12")
  expect profile.put_answer(answer_for("d", "2027-01", "2027-04"), this_month) fails error.Error {
    status: 400,
    ..,
  }

  expect profile.put_answer(answer_for("d", "2027-01", "2027-03"), this_month) succeeds
}

test "a posting can't shrink past its answers, and takes them along when it's removed" {
  var profile = posted("2020-01", "2020-12")
  profile.put_answer(answer_for("d", "2020-03", "2020-06"), this_month)
  (from, to) = each(("2020-04", "2020-06"), ("2020-03", "2020-05"))
  expect profile.put_posting("a", posting_of("army-91b", from, to), this_month) fails error.Error {
    status: 409,
    ..,
  }

  expect profile.put_posting("a", posting_of("army-91b", "2020-03", "2020-06"), this_month) succeeds
  profile.remove_posting("a")
  expect profile.answers.is_empty()
}

test "a full profile takes corrections, but nothing new" {
  var profile = posted("2020-01", "2020-12")
  posting = profile.postings["a"]
  for i in 1..max_postings { profile.put_posting(PostingId("{i}"), posting, this_month) }
  expect profile.put_posting("more", posting, this_month) fails error.Error { status: 409, .. }
  expect profile.put_posting("1", posting, this_month) succeeds

  for i in 0..max_answers {
    profile.put_answer(answer_for("{i}", "2020-01", "2020-01"), this_month)
  }

  expect profile.put_answer(
    answer_for("more", "2020-01", "2020-01"),
    this_month,
  ) fails error.Error { status: 409, .. }
  expect profile.put_answer(answer_for("0", "2020-01", "2020-02"), this_month) succeeds
}

test "a course that was saved without its name doesn't count, even if it's listed" {
  courses = Map.of([CourseId("cpr"), CourseId("removed")], id => (id, this_month))
  expect finished_courses(sample_catalog(), Profile { courses }).is_empty()
}

// Leaves a finished course as it was saved before records had names.
pub fn drop_course_name(edit profile: Profile, id: CourseId) {
  _ = profile.course_names.swap_remove(id)
}
