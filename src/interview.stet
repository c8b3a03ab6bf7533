// Which duties to ask a veteran about next.
//
// A question is worth what the best answer to it would do: that the veteran led that duty all
// through each posting that they haven't answered it for. That only orders the questions, and is
// never credited.
import bitset { BitSet }
import ./credit { credited_skills }
import ./entries { Duty, DutyId, Independence, Requirement, SkillId }
import ./experience { Tally, months_worked }
import ./fit { Candidate, is_enough }
import ./months { month_number }
import ./profile { Posting, PostingId }
import ./unmet { UnmetWork }

// An occupation has at most 40 gaps, and this can be divided by any number up to that.
const whole_share = 5_342_931_457_063_200

// The fraction of each occupation's gaps that would close, summed over the occupations.
//
// The sum is kept twice. `exact` decides, since rounding would hide a tie that a condition should
// break. But questions were first ordered by `rounded` alone, where 1/10 + 2/10 is more than 3/10,
// so it still orders the ties that no condition breaks.
pub data Share {
  exact: i128 = 0,  // in parts of `whole_share`
  rounded: F64 = 0.0,
}

fn Share.add(edit self, closed: Int, gap_count: Int) {
  @exact += whole_share / gap_count * closed
  @rounded += F64(closed) / F64(gap_count)
}

pub data Worth {
  could_open: Int = 0,  // occupations that would have no gap left
  share: Share = Share {},
  meets_condition: Bool = false,  // whether a course's condition that's now unmet would be met
  related_gaps: Int = 0,          // gaps in one of the duty's skills, whether they'd close or not
}

// The lowest is asked first.
fn Worth.rank(self) -> (Int, i128, Bool, F64, Int) {
  (-@could_open, -@share.exact, not @meets_condition, -@share.rounded, -@related_gaps)
}

pub data Question { duty: DutyId, text: Text, postings: List<PostingId>, worth: Worth }

// Every question that's left, with the most promising first.
pub fn open_questions(candidate: Candidate) -> List<Question> {
  (profile, outlook) = (candidate.profile, Outlook(candidate))
  answered = Map.of(profile.answers, answer => ((answer.duty, answer.posting), answer.question))
  var questions = List<Question>()
  for row in candidate.catalog.duties.all() {
    (id, duty) = (row.key(), row.value())
    var postings = List<PostingId>(), possible = BitSet()
    for posting_id, posting in profile.postings {
      if should_ask(duty, posting, answered.get((id, posting_id))) {
        postings.push(posting_id)
        add_months_served(edit possible, posting, candidate.now)
      }
    }

    if not postings.is_empty() {
      worth = outlook.worth(duty.skills, possible)
      questions.push(Question { duty: id, text: duty.question, postings, worth })
    }
  }

  questions.sort_by(it => it.worth.rank())
  questions
}

// `answered` is the wording that the veteran has already answered for this posting, if any.
fn should_ask(duty: Duty, posting: Posting, answered: Str?) -> Bool {
  if answered is some(question) { return question != duty.question }
  duty.specialties.is_empty() or (posting.specialty is some(id) and duty.specialties.has(id))
}

fn add_months_served(edit numbers: BitSet, posting: Posting, now: Size) {
  first = month_number(posting.from)
  last = if posting.to is some(end) { min(month_number(end), now) } else { now }
  if first <= last { _ = numbers.add_range(first, last + 1) }
}

// The veteran's gaps across all occupations, each of which is numbered by its place in the catalog.
type Outlook {
  now: Size,
  unmet: UnmetWork,
  gap_counts: List<Int> = [],
  gaps_by_skill: Map<SkillId, List<(Size, Requirement)>> = Map(),
  worked: Map<SkillId, List<BitSet>> = Map(),  // the months so far, at each level of independence
}

fn Outlook.new(candidate: Candidate) -> Outlook {
  var outlook = Outlook { now: candidate.now, unmet: UnmetWork(candidate) }
  for row in candidate.catalog.occupations.all() {
    (occupation, gaps) = (outlook.gap_counts.size, candidate.gaps(row.value()))
    outlook.gap_counts.push(gaps.count())
    for required in gaps.skills {
      outlook.gaps_by_skill.get_or_insert(required.skill, []).push((occupation, required))
    }
  }

  for skill, stints in credited_skills(candidate.catalog, candidate.profile.answers) {
    outlook.worked[skill] = Independence.all.map(least => months_worked(stints, least))
  }

  outlook
}

fn Outlook.worth(self, skills: [SkillId], possible: BitSet) -> Worth {
  var worth = Worth {}, closed = List.filled(@gap_counts.size, 0)
  for skill in skills {
    if not @gaps_by_skill.has(skill) and not @unmet.names(skill) { continue }
    at_best = Independence.all.map(least => @best_tally(skill, least, possible))
    worth.meets_condition = worth.meets_condition or @unmet.has_any_met_by(skill, at_best)
    gaps = @gaps_by_skill.get(skill) else continue
    worth.related_gaps += gaps.size
    for (occupation, required) in gaps {
      if is_enough(required, at_best[Int(required.independence)], @now) { closed[occupation] += 1 }
    }
  }

  for occupation, count in closed {
    if count == 0 { continue }
    worth.share.add(count, @gap_counts[occupation])
    if count == @gap_counts[occupation] { worth.could_open += 1 }
  }

  worth
}

fn Outlook.best_tally(self, skill: SkillId, least: Independence, possible: BitSet) -> Tally {
  var numbers = copy possible
  if @worked.get(skill) is some(levels) { numbers.add_all(levels[Int(least)]) }
  Tally { months: numbers.count(), last: numbers.last() }
}
