import json
import ./catalog { Retirement }
import ./directory { Person }
import ./helpers {
  ada, bank_of, bo, brief_for, corrected_bank, graphs, ines, march, revise, sql, variant,
}
import ./ids { QuestionId }

const maze = variant(1, 1, [graphs])
const joins = variant(2, 2, [sql])

test "a session is known under other ids, and with its questions in another order" {
  var bank = bank_of([maze, joins]), backup = bank_of([maze, joins])
  _ = bank.record(march(2), brief_for(ada, [graphs]), [maze.id, joins.id], march(9))
  _ = bank.record(march(3), brief_for(ada, [graphs]), [maze.id, joins.id], march(9))
  _ = backup.save_candidate(ada, Person { name: "Cy" })
  _ = backup.save_candidate(bo, Person { name: "Ada" })
  _ = backup.record(march(3), brief_for(bo, [graphs]), [maze.id], march(9))
  _ = backup.record(march(2), brief_for(bo, [graphs]), [joins.id, maze.id], march(9))
  expect setbacks(bank, march(9), backup).lost.map(session => session.starts) == [march(3)]
}

test "only what was asked tells a session from its copy in a backup" {
  var backup = bank_of([maze, joins])
  asked = each(maze, joins)
  _ = backup.record(march(2), brief_for(ada, [sql]), [asked.id], march(9))
  expect setbacks(corrected_bank(), march(9), backup).lost.is_empty() == (asked == joins)
}

fn reword(edit bank: Bank, question: Question, now: Moment) {
  revise(edit bank, Question { ..question, wording: "New" }, [ines], now)
}

fn retire(edit bank: Bank, id: QuestionId) {
  bank.retire([id], Retirement { reason: :leaked, at: march(2) }, Map())
}

test "a session that starts while the question is open is announced, with no help from the timer" {
  var bank = bank_of([maze])
  _ = bank.book(march(5), brief_for(ada, [graphs]), [maze], march(2))
  backup = copy bank
  reword(edit bank, maze, march(3))
  expect setbacks(bank, march(4), backup) == Setbacks {}
  expect restore_at(edit bank, march(5), backup, Setbacks {}) fails :changed_elsewhere
  found = setbacks(bank, march(5), backup)
  expect found == Setbacks { reworded: bank.schedule.sessions }
  _ = restore_at(edit bank, march(5), backup, found)
  expect bank.schedule.sessions[0].questions == [maze]
}

test "only the wording of what was asked counts" {
  (question, count) = each((maze, 0), (joins, 1))
  backup = json.encode(corrected_bank()).replace(question.wording, "New")
  expect setbacks(corrected_bank(), march(9), json.decode<Bank>(backup)).reworded.size == count
}

test "setbacks are found under other ids" {
  var bank = bank_of([maze, joins])
  _ = bank.record(march(2), brief_for(ada, [graphs]), [maze.id, joins.id], march(9))
  retire(edit bank, maze.id)
  var backup = bank_of([
    Question { ..joins, id: maze.id, family: maze.family },
    Question { ..maze, id: joins.id, family: joins.family, wording: "Old" },
  ])
  backup.rename_family(maze.family, "Tables")
  backup.rename_family(joins.family, "FAMILY  1")
  _ = backup.record(march(3), brief_for(bo, [graphs]), [maze.id], march(9))
  _ = backup.record(march(2), brief_for(ada, [graphs]), [maze.id, joins.id], march(9))
  expect setbacks(bank, march(9), backup) == Setbacks {
    reworded: bank.schedule.sessions,
    revived: [maze],
    moved: [Move { question: joins, from: "Family 2", to: "Tables" }],
  }
}

type Slot = Int where 1 <= it <= 3

type Deed = record(Slot) | reword(Slot) | retire(Slot) | bring_back(Slot) | move(Slot, to: Slot)

fn carry_out(edit bank: Bank, deed: Deed, day: Moment) {
  (:record(slot) | :reword(slot) | :retire(slot) | :bring_back(slot) | :move(slot, _)) = deed
  question = copy bank.catalog.entries[QuestionId(slot)].question
  match deed {
    :record(_) => _ = bank.record(march(9), brief_for(ada, [graphs]), [question.id], march(9))
    :reword(_) => revise(edit bank, Question { ..question, wording: "{day}" }, [], day)
    :retire(_) => retire(edit bank, question.id)
    :bring_back(_) => bank.bring_back(question.id)
    :move(_, to) =>
      bank.save_question(question.id, question.draft(), :named("Family {to}"), [], day)
  }
}

// Every title is the same, and so is every session's candidate and time. Only the ids can tell them
// apart, as they can in two banks that began as one.
test "of two copies of a bank, just what differs is listed, however much is alike" (
  shared: List<Deed>,
  in_bank: List<Deed>,
  in_backup: List<Deed>,
) {
  var bank = bank_of(List.filled_by(3, at => Question {
    ..variant(at + 1, at + 1, [graphs]),
    title: "Same",
  }))

  for deed in shared { carry_out(edit bank, deed, march(2)) }
  var backup = copy bank
  for deed in in_bank { carry_out(edit bank, deed, march(3)) }
  for deed in in_backup { carry_out(edit backup, deed, march(4)) }

  found = setbacks(bank, march(10), backup)
  for id, entry in bank.catalog.entries {
    other = backup.catalog.entries[id]
    expect found.revived.has(entry.question) == (not entry.is_active() and other.is_active())
    from = bank.catalog.family_name(entry.question.family)
    to = backup.catalog.family_name(other.question.family)
    expect found.moved.first_where(it => it.question.id == id)?.to
      == if from == to { none } else { some(to) }
  }

  for session in bank.schedule.sessions {
    other = backup.schedule.get(session.id) else continue
    expect found.reworded.has(session)
      == (other.questions[0].wording != session.questions[0].wording)
  }
}
