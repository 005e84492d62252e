import ./directory { Person }
import ./helpers { ada, bank_of, bo, brief_for, graphs, march, sql, variant }

const maze = variant(1, 1, [graphs])
const joins = variant(2, 2, [sql])

test "a session is known under other ids, and with its questions in another order" {
  var bank = bank_of([maze, joins]), backup = bank_of([maze, joins])
  _ = bank.record(march(2), brief_for(ada, [graphs]), [maze.id, joins.id], march(9))
  _ = bank.record(march(3), brief_for(ada, [graphs]), [maze.id, joins.id], march(9))
  _ = backup.save_candidate(ada, Person { name: "Cy" })
  _ = backup.save_candidate(bo, Person { name: "Ada" })
  _ = backup.record(march(3), brief_for(bo, [graphs]), [maze.id], march(9))
  _ = backup.record(march(2), brief_for(bo, [graphs]), [joins.id, maze.id], march(9))
  expect lost_sessions(bank, backup).map(session => session.starts) == [march(3)]
}
