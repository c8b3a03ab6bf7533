// The skill conditions that a veteran doesn't meet, in either list of any course.
//
// The interview asks about them for every duty, and a full catalog has 200,000. So this keeps only
// the easiest, in an order that can be searched.
import ./admission { meets_condition }
import ./entries { Independence, SkillId, WorkRequirement }
import ./experience { Tally }
import ./fit { Candidate, is_enough }

// Each condition in a ladder asks for more months than the last, and lets them be older.
type Ladder = List<WorkRequirement>

pub type UnmetWork {
  now: Size,
  ladders: Map<SkillId, List<Ladder>>,  // one for each level of independence
}

pub fn UnmetWork.new(candidate: Candidate) -> UnmetWork {
  var ladders = Map<SkillId, List<Ladder>>()
  for row in candidate.catalog.courses.all() {
    course = row.value()
    for condition in course.requires + course.waived_by {
      if condition is :work(work) and not meets_condition(candidate, condition) {
        edit levels =
          ladders.get_or_insert_by(work.skill, () => Independence.all.map(_ => Ladder()))
        levels[Int(work.independence)].push(work)
      }
    }
  }

  for _, edit levels in ladders {
    for edit ladder in levels { ladder = easiest(ladder) }
  }

  UnmetWork { now: candidate.now, ladders }
}

fn oldest_allowed(work: WorkRequirement) -> Int { work.within_months else Int.max_value() }

// Leaves out each condition that can't be met without meeting one that's kept.
fn easiest(conditions: [WorkRequirement]) -> Ladder {
  var ladder = Ladder()
  for work in conditions.sorted_by(it => (it.months, -oldest_allowed(it))) {
    if ladder.last() is not some(last) or oldest_allowed(work) > oldest_allowed(last) {
      ladder.push(work)
    }
  }

  ladder
}

pub fn UnmetWork.names(self, skill: SkillId) -> Bool { @ladders.has(skill) }

// Whether this much work in the skill, with a tally for each level of independence, meets any.
pub fn UnmetWork.has_any_met_by(self, skill: SkillId, tallies: [Tally]) -> Bool {
  for level, ladder in @ladders.get(skill) else return false {
    counted = tallies[level]
    long_enough_for = ladder[..ladder.partition_point(work => work.months <= counted.months)]
    if long_enough_for.last() is some(work) and is_enough(work, counted, @now) { return true }
  }

  false
}
