import json
import random
import ./catalog { Retirement }
import ./helpers {
  ada, bank_of, bo, brief_for, design, graphs, ines, jon, march, sql, tangled_bank, variant,
}

const maze = variant(1, 1, [graphs])
const labyrinth = variant(2, 1, [graphs])
const routes = variant(3, 2, [graphs], difficulty: 6)
const joins = variant(4, 3, [sql], minutes: 30)
const schema = variant(5, 3, [design])
const tree_query = variant(6, 4, [graphs, sql], minutes: 50, difficulty: 4)
const flows = variant(7, 5, [graphs], difficulty: 7)
const questions = [maze, labyrinth, routes, joins, schema, tree_query, flows]

test "a returning candidate isn't offered another variant of what they saw" {
  var bank = bank_of(questions)
  brief = brief_for(ada, [graphs])
  expect offer(bank, brief) == :set([maze])
  _ = bank.record(march(2), brief, [maze.id], march(3))
  expect fresh_questions(bank, brief) == [joins, schema, routes, tree_query]
}

test "the least used family is offered first" {
  var bank = bank_of(questions)
  _ = bank.record(march(2), brief_for(bo, [graphs]), [maze.id], march(3))
  expect offer(bank, brief_for(ada, [graphs])) == :set([routes])
}

test "when there's no set, the offer says why" {
  bank = bank_of(questions[..5])
  untrained = Brief { ..brief_for(ada, [sql]), interviewer: jon }
  expect offer(bank, untrained) == :no_set(:nothing_tests([sql]))
  expect offer(bank, brief_for(ada, [graphs, sql], minutes: 49)) == :no_set(:needs_minutes(50))
  expect offer(bank, brief_for(ada, [sql, design])) == :no_set(:too_few_families)
}

test "a replacement is of another family and the same band, and fits the time" {
  bank = bank_of(questions)
  brief = brief_for(ada, [graphs, sql])
  expect replacements(bank, brief, [maze, joins], maze).options == [[routes]]
  longer = Brief { ..brief, minutes: 80 }
  expect replacements(bank, longer, [routes, joins], routes).options
    == [[maze], [labyrinth], [tree_query]]
}

test "two questions replace one that tested two skills" {
  bank = bank_of(questions)
  brief = brief_for(ada, [graphs, sql], minutes: 50)
  expect replacements(bank, brief, [tree_query], tree_query).options == [[maze, joins]]
}

test "additions fit the spare time, and those that fill a gap come first" {
  bank = bank_of(questions)
  expect additions(bank, brief_for(ada, [graphs, design], minutes: 45), [maze]) == [schema, routes]
}

test "a retirement's preview has just the booked sessions that ask the question" {
  var bank = bank_of(questions)
  first = bank.book(march(9), brief_for(ada, [graphs], minutes: 30), [maze], march(2))
  second = bank.book(march(8), brief_for(bo, [graphs]), [labyrinth], march(2))
  expect impacts(bank, [maze.id]).map(it => (it.session.id, it.found.options))
    == [(first, [[routes]])]
  expect impacts(bank, [maze.id, labyrinth.id]).map(it => it.session.id) == [second, first]
  bank.catch_up(march(9))
  expect impacts(bank, [maze.id]).is_empty()
}

type Pick = Int where 0 <= it < 7

type Step =
  | open(is_ada: Bool, like: Pick, and_like: Pick)
  | retire(Pick)
  | bring_back(Pick)
  | wait_a_day

// The claims say that nothing wrong is offered. This checks that nothing that's offered is refused.
test "whatever is offered or previewed is accepted, just as it was shown" (steps: List<Step>) {
  var bank = bank_of(questions), now = march(2)
  for step in steps {
    match step {
      :open(is_ada, like, and_like) => {
        skills = questions[like].skills + questions[and_like].skills
        brief = brief_for(if is_ada { ada } else { bo }, skills)
        if offer(bank, brief) is :set(set) { _ = bank.book(now + 36h, brief, set, now) }
      }
      :retire(at) => retire_as_previewed(edit bank, questions[at].id, now)
      :bring_back(at) => bank.bring_back(questions[at].id)
      :wait_a_day => {
        now += 24h
        bank.catch_up(now)
      }
    }
  }

  expect json.try_decode<Bank>(json.encode(bank)) == bank
}

fn retire_as_previewed(edit bank: Bank, id: QuestionId, now: Moment) {
  chosen = Map.of(impacts(bank, [id]), it => (it.session.id, it.choice(none)))
  before = copy bank.schedule.sessions
  bank.retire([id], Retirement { reason: :leaked, at: now }, chosen)
  for at, was in before {
    kept = was.questions.filter(it => it.id != id or was.status != :booked)
    expected = kept + (chosen.get(was.id) else [])
    expect Set.of(bank.schedule.sessions[at].questions) == Set.of(expected)
  }
}

test "what's left of a family that has leaked is offered last" {
  var bank = bank_of(questions[..3])
  bank.retire([maze.id], Retirement { reason: :leaked, at: march(2) }, Map())
  expect fresh_questions(bank, brief_for(ada, [graphs])) == [routes, labyrinth]
  expect replacements(bank, brief_for(ada, [graphs]), [tree_query], tree_query).options
    == [[routes], [labyrinth]]
}

test "a set that was changed by hand may have a gap, but has to fit the time and its families" {
  bank = bank_of(questions)
  brief = brief_for(ada, [graphs, sql])
  expect keep_or_offer(bank, brief, [routes]) == :set([routes])
  expect keep_or_offer(bank, brief, [maze, each(labyrinth, tree_query)]) == offer(bank, brief)
}

// Eight questions in four families, of which a few are outside the Medium band.
fn random_questions(seed: u32) -> List<Question> {
  var rng = random.new(seed)
  List.filled_by(8, at => {
    skills = [SkillId(1 + rng.below(3)), SkillId(1 + rng.below(3))]
    variant(
      at + 1,
      at / 2 + 1,
      skills,
      minutes: 10 + 5 * rng.below(4),
      difficulty: 4 + rng.below(7) / 2,
    )
  })
}

// Tries every subset of the questions, for a candidate who has seen none.
fn slow_replacements(
  all: [Question],
  brief: Brief,
  kept: Question,
  outgoing: Question,
) -> List<List<Question>> {
  var subsets: List<List<Question>> = [[]]
  for question in all.filter(it => it.difficulty <= 6) {
    subsets += subsets.map(subset => subset + [question])
  }

  subsets.filter(option => {
    tested = (option + [kept]).flat_map(it => it.skills)
    Set.of((option + [kept, outgoing]).map(it => it.family)).size == option.size + 2
      and option.sum(it => it.minutes) + kept.minutes <= brief.minutes
      and outgoing.skills.all(skill => tested.has(skill) or not brief.skills.has(skill))
      and option.flat_map(it => it.skills).any(skill => outgoing.skills.has(skill))
  })
}

test "the replacements are every single one, nearest first, or else one of several" (seed: u32) {
  all = random_questions(seed)
  bank = bank_of(all)
  (kept, outgoing) = (all[0], all[2])
  for minutes in [30, 45, 60] {
    brief = brief_for(ada, [graphs, sql], minutes: minutes)
    possible = slow_replacements(all, brief, kept, outgoing)
    singles = possible.filter(option => option.size == 1)
    listed = replacements(bank, brief, [kept, outgoing], outgoing).options
    expect listed.all(option => possible.has(option.sorted_by(it => Int(it.id))))
    expect listed.size == if singles.is_empty() { min(possible.size, 1) } else { singles.size }
    expect singles.all(option => listed.has(option))
    distances = listed.map(option => (option[0].difficulty - outgoing.difficulty).abs())
    expect distances == distances.sorted()
  }
}

test "a search for replacements says that it gave up, and only when it did" {
  bank = tangled_bank()
  (brief, set) = (bank.schedule.sessions[0].brief, bank.schedule.sessions[0].questions)
  expect replacements(bank, brief, set, set[0]) == Replacements { options: [], gave_up: true }
  expect replacements(bank, Brief { ..brief, minutes: 20 }, set, set[0])
    == Replacements { options: [] }

  // This group would have done: the last question, and a variant of each other family.
  ids = [92] + List.filled_by(8, at => 14 + 11 * at)
  group = ids.map(id => bank.catalog.entries[QuestionId(id)].question)
  expect brief.allows(group) and uncovered(brief.skills, group).is_empty()
}

// Every set that covers the skills within the time, and has no variant of the leaked question.
fn clean_sets(all: [Question], leaked: Question, brief: Brief) -> List<List<Question>> {
  var subsets: List<List<Question>> = [[]]
  for question in all.filter(it => it.difficulty <= 6 and it.family != leaked.family) {
    subsets += subsets.map(subset => subset + [question])
  }

  subsets.filter(set => {
    Set.of(set.map(it => it.family)).size == set.size
      and set.sum(it => it.minutes) <= brief.minutes
      and brief.skills.all(skill => set.any(it => it.skills.has(skill)))
  })
}

test "whenever there's a set with no leak, one is offered, and so is a group for a swap" (
  seed: u32,
) {
  outgoing = variant(9, 5, [graphs, sql, design])
  all = random_questions(seed)
  for leaked in [all[0], all[2], all[4], all[6]] {
    var bank = bank_of(all + [outgoing])
    bank.set_training([outgoing.id], ines, false)
    bank.retire([leaked.id], Retirement { reason: :leaked, at: march(2) }, Map())
    for minutes in [25, 30, 35, 40] {
      brief = brief_for(ada, outgoing.skills, minutes: minutes)
      clean = clean_sets(all, leaked, brief)
      if clean.is_empty() { continue }
      :set(set) = offer(bank, brief) else panic("no set was offered")
      expect clean.has(set.sorted_by(it => Int(it.id)))
      [group] = replacements(bank, brief, [outgoing], outgoing).options else panic("not one group")
      expect clean.has(group.sorted_by(it => Int(it.id)))
    }
  }
}
