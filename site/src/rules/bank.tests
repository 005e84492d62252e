import ./helpers { ada, bank_of, bo, brief_for, design, graphs, ines, jon, march, sql, variant }

const maze = variant(1, 1, [graphs])
const joins = variant(2, 2, [sql])
const for_ada = brief_for(ada, [graphs])

test "a new wording reaches booked sessions, and not past ones" {
  var bank = bank_of([maze])
  _ = bank.book(march(2), for_ada, [maze], march(1))
  _ = bank.book(march(9), brief_for(bo, [graphs]), [maze], march(1))
  bank.catch_up(march(5))
  bank.save_question(Question { ..maze, wording: "New" }, "Family 1", [ines], march(5))
  _ = bank.record(march(3), for_ada, [maze.id], march(6))
  wordings = bank.schedule.sessions.map(session => session.questions[0].wording)
  expect wordings == ["Wording 1", "New", "Wording 1"]
}

test "a change that would spoil a booking is refused whole" {
  var bank = bank_of([maze])
  _ = bank.book(march(9), for_ada, [maze], march(1))
  before = copy bank
  spoiled = each(
    Question { ..maze, difficulty: 7 },
    Question { ..maze, minutes: 61 },
    Question { ..maze, skills: [sql] },
  )
  expect bank.save_question(spoiled, "Family 1", [ines], march(2)) fails :booked(_)
  expect bank.save_question(maze, "Family 1", [jon], march(2)) fails :booked(_)
  expect bank.set_training([maze.id], ines, false) fails :booked(_)
  expect bank == before
}

test "a booking needs its skills covered, a trained interviewer and current questions" {
  var bank = bank_of([maze, joins])
  (now, later) = (march(2), march(9))
  expect bank.book(later, for_ada, [joins], now) fails :not_covered
  expect bank.book(later, Brief { ..for_ada, interviewer: jon }, [maze], now) fails :not_askable
  expect bank.book(later, for_ada, [Question { ..maze, wording: "Old" }], now) fails :not_askable
  expect bank.book(march(1), for_ada, [maze], now) fails :in_the_past
  expect bank.record(later, for_ada, [maze.id], now) fails :in_the_future
}

test "retiring replaces a question in booked sessions, and needs a choice for each" {
  routes = variant(3, 3, [graphs])
  var bank = bank_of([maze, joins, routes])
  _ = bank.record(march(1), brief_for(bo, [graphs]), [maze.id], march(2))
  booked = bank.book(march(9), for_ada, [maze, joins], march(2))
  leak = Retirement { reason: :leaked, at: march(3) }
  expect bank.retire([maze.id], leak, Map()) fails :booked(_)

  var choices = Map<SessionId, List<Question>>()
  choices[booked] = [routes]
  bank.retire([maze.id], leak, choices)
  expect bank.schedule.sessions.map(session => session.questions) == [[maze], [routes, joins]]
  bank.restore(maze.id)
  expect bank.catalog.entries[maze.id].is_active()
}

test "a person or a skill can be removed unless it's in use" {
  var bank = bank_of([maze, joins])
  bank.set_training([maze.id], jon, true)
  bank.call_off(bank.book(march(9), for_ada, [maze], march(1)), :booked)
  expect bank.remove_candidate(ada) fails :in_use
  expect bank.remove_interviewer(ines) fails :in_use
  expect bank.remove_skill(sql) fails :in_use
  bank.remove_candidate(bo)
  bank.remove_interviewer(jon)
  bank.remove_skill(design)
  expect bank.catalog.entries[maze.id].trained == [ines]
  expect bank.book(march(9), brief_for(bo, [graphs]), [maze], march(1)) fails :gone
}

// The first release wrote this, after a rewording, a retirement, a cancellation and three removals.
const first_release: Str = embed "first_release.json"

test "a bank that the first release saved is still read" {
  bank = json.decode<Bank>(first_release)
  expect bank.schedule.sessions.map(it => it.status) == [:held, :canceled, :booked]
  expect bank.schedule.sessions[0].questions == [maze]
}

test "a saved bank isn't read if it mentions something that it lacks" {
  (was, edited) = each(
    (`,[5,{"name":"Bo","email":""}]`, ""),
    (`"candidate":4,"interviewer":6`, `"candidate":4,"interviewer":7`),
    (`"skills":[1],"band"`, `"skills":[3],"band"`),
    (`,[2,{"name":"SQL","target":2}]`, ""),
    (`"trained":[6]`, `"trained":[6,7]`),
    (`"questions":[{"id":1,"family":1`, `"questions":[{"id":4,"family":1`),
    (`"questions":[{"id":1,"family":1`, `"questions":[{"id":1,"family":2`),
  )
  expect json.try_decode<Bank>(first_release.replace(was, edited)) is none
}
