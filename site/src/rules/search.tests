import random
import ./helpers { design, graphs, sql, variant }
import ./question { uncovered }

test "it goes back on a first choice whose family is needed for another skill" {
  pool = [
    variant(1, 1, [graphs]),
    variant(2, 2, [graphs]),
    variant(3, 1, [sql]),
    variant(4, 1, [sql]),
  ]
  expect find_set(pool, [graphs, sql], 40) == [pool[2], pool[1]]
  expect find_set(pool, [graphs, sql], 39) is none
  expect least_minutes(pool, [graphs, sql]) == 40
  expect least_minutes(pool, [graphs, design]) is none
}

test "a search that runs out of steps says so" {
  pool = [variant(1, 1, [graphs]), variant(2, 2, [sql])]
  expect find_set(pool, [graphs, sql], 60, steps: 1) fails GaveUp {}
}

fn random_pool(seed: u32, size: Int, families: Int, skills: Int) -> List<Question> {
  var rng = random.new(seed)
  List.filled_by(size, id => {
    tested = [SkillId(rng.below(skills)), SkillId(rng.below(skills))]
    variant(id, rng.below(families), tested, minutes: 10 + 5 * rng.below(6))
  })
}

// Tries every subset of the pool.
fn slow_least_minutes(pool: [Question], skills: [SkillId]) -> Int? {
  var subsets: List<List<Question>> = [[]]
  for question in pool { subsets += subsets.map(subset => subset + [question]) }
  subsets
    .filter(set => Set.of(set.map(it => it.family)).size == set.size)
    .filter(set => uncovered(skills, set).is_empty())
    .map(set => total_minutes(set))
    .min()
}

test "a set is found whenever there is one" (seed: u32) {
  pool = random_pool(seed, 7, 4, 5)
  skills = List.filled_by(4, id => SkillId(id))
  least = slow_least_minutes(pool, skills)
  expect least_minutes(pool, skills) == least
  for minutes in [30, 45, 60, 200] {
    expect (find_set(pool, skills, minutes) is not none) == (least is some(it) and it <= minutes)
  }
}

test "ten skills among 300 questions are well within the limit on steps" {
  pool = random_pool(each(1, 2, 3), 300, 100, 14)
  skills = List.filled_by(10, id => SkillId(id))
  least = least_minutes(pool, skills) else panic("there's no set")
  expect find_set(pool, skills, least, steps: max_steps / 10) is not none
  expect find_set(pool, skills, least - 1, steps: max_steps / 10) is none
}

test "the shortest set is found, however long its questions are" (seed: u32) {
  var rng = random.new(seed)
  pool =
    random_pool(seed, 7, 4, 5).map(it => Question { ..it, minutes: 1 + rng.below(max_minutes) })
  skills = List.filled_by(4, id => SkillId(id))
  expect least_minutes(pool, skills) == slow_least_minutes(pool, skills)
}

test "if either search gives up, the other's set is used" {
  both = variant(1, 1, [graphs, sql])
  (maze, joins) = (variant(2, 2, [graphs]), variant(3, 3, [sql]))
  (skills, first, others) =
    ([graphs, sql], Set.of([both.family]), Set.of([maze.family, joins.family]))
  expect find_set_avoiding(first, [both, maze, joins], skills, 60) == [joins, maze]

  // One step is enough to find one question, but not two.
  expect find_set_avoiding(first, [both, maze, joins], skills, 60, steps: 1) == [both]
  expect find_set([maze, joins, both], skills, 60, steps: 1) fails GaveUp {}
  expect find_set_avoiding(others, [maze, joins, both], skills, 60, steps: 1) == [both]
  expect find_set_avoiding(first, [maze, joins, both], skills, 60, steps: 1) fails GaveUp {}
}
