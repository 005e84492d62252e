// Why the search misses no set. Any set has a question that tests the skill at hand, and without
// that question it's a set for the skills that are left.
part of search

spec fn left_by(first: Question, skills: [SkillId]) -> [SkillId] {
  skills.filter(skill => not first.skills.has(skill))
}

spec fn unrelated_to(first: Question, pool: [Question]) -> [Question] {
  pool.filter(other => other.family != first.family)
}

spec fn is_dead_end(first: Question, pool: [Question], skills: [SkillId], minutes: Int) -> Bool {
  has_no_answer(unrelated_to(first, pool), left_by(first, skills), minutes - first.minutes)
}

proof fn takes_no_less_than_nothing(pool: [Question], skills: [SkillId]) {
  claim takes_at_least(pool, skills, 0)
}

proof fn take_out(at: Int, set: [Question], pool: [Question], skills: [SkillId]) {
  require 0 <= at < set.size and is_cover(set, pool, skills)

  spec rest = set[..at] + set[at + 1..]
  claim is_cover(rest, pool, left_by(set[at], skills))
  claim rest.sum(it => it.minutes) == set.sum(it => it.minutes) - set[at].minutes
  claim if are_unrelated(set) {
    are_unrelated(rest) and is_cover(rest, unrelated_to(set[at], pool), left_by(set[at], skills))
  }
}

proof fn too_slow_is_dead_end(
  first: Question,
  whole_pool: [Question],
  pool: [Question],
  skills: [SkillId],
  minutes: Int,
) {
  require every question in pool { whole_pool.has(question) }
  require takes_at_least(whole_pool, left_by(first, skills), minutes - first.minutes + 1)
  claim is_dead_end(first, pool, skills, minutes)
}

proof fn all_are_dead_ends(skill: SkillId, pool: [Question], skills: [SkillId], minutes: Int) {
  require skills.has(skill)
  require every first in pool {
    not first.skills.has(skill) or is_dead_end(first, pool, skills, minutes)
  }

  claim has_no_answer(pool, skills, minutes)

  prove every set: List<Question> { not is_answer(set, pool, skills, minutes) } by {
    if is_answer(set, pool, skills, minutes)
        and set.find_where(it => it.skills.has(skill)) is some(at) {
      take_out(at, set, pool, skills)

      // Then that question wasn't a dead end after all.
      prove is_answer(
        set[..at] + set[at + 1..],
        unrelated_to(set[at], pool),
        left_by(set[at], skills),
        minutes - set[at].minutes,
      )
    }
  }
}

proof fn all_take_at_least(skill: SkillId, pool: [Question], skills: [SkillId], minutes: Int) {
  require skills.has(skill)
  require every first in pool {
    not first.skills.has(skill)
      or takes_at_least(pool, left_by(first, skills), minutes - first.minutes)
  }

  claim takes_at_least(pool, skills, minutes)

  prove every set: List<Question> {
    if is_cover(set, pool, skills) { set.sum(it => it.minutes) >= minutes }
  } by {
    if set.find_where(it => it.skills.has(skill)) is some(at) { take_out(at, set, pool, skills) }
  }
}
