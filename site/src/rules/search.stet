// Finds questions of different families that together test some skills within a time.
import ./ids { FamilyId, SkillId }
import ./question { Question, max_minutes, total_minutes }
import ./session { are_unrelated }

part search_proofs

// This is a set cover, so a contrived bank could keep the page busy for hours. Past this many steps
// the search says that it gave up, which isn't the same as saying that there's no set.
const max_steps = 20_000

pub data GaveUp {}

type Search { whole_pool: [Question], steps_left: Int, quickest: Map<List<SkillId>, Int> = Map() }
  claim every skills, least in @quickest { takes_at_least(@whole_pool, skills, least) }
  claim every method { identical(@whole_pool, old @whole_pool) }

// Returns none if there's no such set. Questions that come earlier in the pool are tried first.
pub fn find_set(
  pool: [Question],
  skills: [SkillId],
  minutes: Int,
  steps: Int = max_steps,
) -> List<Question>? {
  claim if succeeds and result is some(set) { is_answer(set, pool, skills, minutes) }
  claim if succeeds and result is none { has_no_answer(pool, skills, minutes) }

  var search = Search { whole_pool: pool, steps_left: steps }
  search.cover(pool, skills, minutes)
}

// Finds a set with none of the avoided families if it can, and otherwise does as `find_set` does.
pub fn find_set_avoiding(
  avoided: Set<FamilyId>,
  pool: [Question],
  skills: [SkillId],
  minutes: Int,
  steps: Int = max_steps,
) -> List<Question>? {
  claim if succeeds and result is some(set) { is_answer(set, pool, skills, minutes) }
  claim if succeeds and result is none { has_no_answer(pool, skills, minutes) }
  claim if find_set never failed { succeeds }
  claim if find_set never failed and succeeds and result is some(set) and not avoids(set, avoided) {
    every other: List<Question> {
      not (is_answer(other, pool, skills, minutes) and avoids(other, avoided))
    }
  }

  if avoids(pool, avoided) { return find_set(pool, skills, minutes, steps: steps) }
  rest = pool.filter(it => not avoided.has(it.family))
  found = try (find_set(pool, skills, minutes, steps: steps) catch gave_up {
    return find_set(rest, skills, minutes, steps: steps) else fail gave_up
  })

  if avoids(found, avoided) { return found }
  (find_set(rest, skills, minutes, steps: steps) catch _ { none }) else found
}

pub fn avoids(set: [Question], families: Set<FamilyId>) -> Bool {
  set.all(question => not families.has(question.family))
}

pub spec fn is_answer(set: [Question], pool: [Question], skills: [SkillId], minutes: Int) -> Bool {
  is_cover(set, pool, skills)
    and set.sum(question => question.minutes) <= minutes
    and are_unrelated(set)
}

pub spec fn is_cover(set: [Question], pool: [Question], skills: [SkillId]) -> Bool {
  (every question in set { pool.has(question) }) and every skill in skills {
    any question in set { question.skills.has(skill) }
  }
}

pub spec fn has_no_answer(pool: [Question], skills: [SkillId], minutes: Int) -> Bool {
  every set: List<Question> { not is_answer(set, pool, skills, minutes) }
}

spec fn takes_at_least(pool: [Question], skills: [SkillId], minutes: Int) -> Bool {
  every set: List<Question> {
    not is_cover(set, pool, skills) or set.sum(question => question.minutes) >= minutes
  }
}

// Returns the length of the shortest set, or none if there's no set however long the session is.
pub fn least_minutes(pool: [Question], skills: [SkillId]) -> Int? {
  shortest_first = pool.sorted_by(question => question.minutes)
  var search = Search { whole_pool: pool, steps_left: max_steps }
  var least = total_minutes(try search.cover(shortest_first, skills, total_minutes(pool)))
  while search.cover(shortest_first, skills, least - 1) is some(set) { least = total_minutes(set) }
  least
}

fn Search.cover(edit self, pool: [Question], skills: [SkillId], minutes: Int) -> List<Question>?
    fails GaveUp {
  proved require every question in pool { @whole_pool.has(question) }
  claim if succeeds and result is some(set) { is_answer(set, pool, skills, minutes) }
  claim if succeeds and result is none { has_no_answer(pool, skills, minutes) }

  proof takes_no_less_than_nothing(pool, skills)
  if minutes < 0 { return none }

  // Starting with the scarcest skill finds a dead end soonest.
  scarcest = skills.min_by(skill => pool.count(it => it.skills.has(skill))) else return []
  @take_step()
  for at, first in pool {
    invariant every tried in pool[..at] {
      not tried.skills.has(scarcest) or is_dead_end(tried, pool, skills, minutes)
    }

    if not first.skills.has(scarcest) { continue }
    skills_left = skills.filter(skill => not first.skills.has(skill))
    if first.minutes + @lower_bound(skills_left) > minutes {
      proof too_slow_is_dead_end(first, @whole_pool, pool, skills, minutes)
      continue
    }

    unrelated = pool.filter(other => other.family != first.family)
    if @cover(unrelated, skills_left, minutes - first.minutes) is some(rest) {
      return rest + [first]
    }
  }

  proof all_are_dead_ends(scarcest, pool, skills, minutes)
  none
}

// Returns the least time that the skills would take if a family could be used twice. No real set is
// shorter, so this rules out most choices without trying them.
fn Search.lower_bound(edit self, skills: List<SkillId>) -> Int fails GaveUp {
  claim if succeeds { takes_at_least(@whole_pool, skills, result) }

  next = skills.first() else return 0
  if @quickest.get(skills) is some(known) { return known }
  @take_step()
  var least = max_minutes + 1
  pool = @whole_pool
  for at, question in pool {
    invariant every tried in pool[..at] {
      not tried.skills.has(next)
        or takes_at_least(pool, left_by(tried, skills), least - tried.minutes)
    }

    if not question.skills.has(next) or question.minutes >= least { continue }
    skills_left = skills.filter(skill => not question.skills.has(skill))
    least = min(least, question.minutes + @lower_bound(skills_left))
  }

  proof all_take_at_least(next, pool, skills, least)
  @quickest[skills] = least
  least
}

fn Search.take_step(edit self) {
  if @steps_left <= 0 { fail GaveUp {} }
  @steps_left -= 1
}
