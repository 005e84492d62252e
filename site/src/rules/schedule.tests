import ./helpers { ada, bo, brief_for, graphs, march, sql, variant }

const maze = variant(1, 1, [graphs])
const labyrinth = variant(2, 1, [graphs])
const joins = variant(3, 2, [sql], minutes: 40)
const for_ada = brief_for(ada, [graphs])

test "a family that's seen or booked can't be booked again for that candidate" {
  var schedule = Schedule()
  first = schedule.book(march(2), for_ada, [maze])
  schedule.catch_up(march(each(1, 3)))
  expect schedule.book(march(9), for_ada, [labyrinth]) fails :already_met(_)
  _ = schedule.book(march(9), brief_for(bo, [graphs]), [labyrinth])
  expect schedule.has_met(ada, maze.family) and not schedule.has_met(ada, joins.family)

  schedule.call_off(first)
  expect not schedule.has_met(ada, maze.family)
  _ = schedule.book(march(9), for_ada, [labyrinth])
}

test "a booking stays within its band and its time, and has each family once" {
  var schedule = Schedule()
  misfit = each(labyrinth, variant(4, 3, [sql], minutes: 41), variant(4, 3, [sql], difficulty: 7))
  expect schedule.book(march(2), for_ada, [maze, misfit]) fails :does_not_fit
  _ = schedule.book(march(2), for_ada, [maze, joins])
}

test "a session is held from the moment that it starts, and then can't be amended" {
  var schedule = Schedule()
  id = schedule.book(march(2), for_ada, [maze])
  changed = Session { ..schedule.sessions[0], questions: [joins] }
  schedule.catch_up(march(2) - 1ms)
  expect schedule.upcoming().size == 1
  schedule.catch_up(march(2))
  expect schedule.amend(changed) fails :not_booked
  schedule.call_off(id)
  expect schedule.sessions[0].status == :missed and schedule.sessions[0].questions == [maze]
}

test "a recorded session may repeat the past, but may not spoil a booking" {
  var schedule = Schedule()
  _ = schedule.record(march(1), for_ada, [maze])
  _ = schedule.record(march(2), for_ada, [labyrinth])
  _ = schedule.book(march(9), for_ada, [joins])
  expect schedule.record(march(3), for_ada, [joins]) fails :booked(_)
}

test "a booking can't be handed to another candidate" {
  var schedule = Schedule()
  _ = schedule.book(march(2), for_ada, [maze])
  for_bo = Session { ..schedule.sessions[0], brief: brief_for(bo, [graphs]) }
  expect schedule.amend(for_bo) fails :changed_elsewhere
}

test "a booking can't be moved to another band, or lose a required skill" {
  var schedule = Schedule()
  _ = schedule.book(march(2), for_ada, [maze])
  booked = copy schedule.sessions[0]
  harder = variant(4, 3, [graphs], difficulty: 8)
  changed = each(
    Session { ..booked, brief: Brief { ..for_ada, band: :hard }, questions: [harder] },
    Session { ..booked, brief: Brief { ..for_ada, skills: [sql] }, questions: [joins] },
  )
  expect schedule.amend(changed) fails :changed_elsewhere
}
