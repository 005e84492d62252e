import ./catalog { Retirement }
import ./directory { Person, Skill }
import ./helpers { ada, bank_of, bo, brief_for, graphs, ines, march, revise, sql, variant }
import ./ids { QuestionId }
import ./question { Question }

const maze = variant(1, 1, [graphs])
const joins = variant(2, 2, [sql])

test "a session is known under other ids, and with its questions in another order" {
  var bank = bank_of([maze, joins]), backup = bank_of([maze, joins])
  _ = bank.record(march(2), brief_for(ada, [graphs]), [maze.id, joins.id], march(9))
  _ = bank.record(march(3), brief_for(ada, [graphs]), [maze.id, joins.id], march(9))
  _ = backup.save_candidate(ada, Person { name: "Cy" })
  _ = backup.save_candidate(bo, Person { name: "Ada" })
  _ = backup.record(march(3), brief_for(bo, [graphs]), [maze.id], march(9))
  _ = backup.record(march(2), brief_for(bo, [graphs]), [joins.id, maze.id], march(9))
  expect lost_sessions(bank, backup).map(session => session.starts) == [march(3)]
}

const first_release: Str = embed "first_release.json"

test "a backup that the first release wrote is accepted" {
  expect read_backup(first_release) == json.decode<Bank>(first_release)
}

test "no list of ids in a backup can have one twice, or one that's unknown" {
  var lists = 0
  for start in [`"skills":[`, `"trained":[`] {
    pieces = first_release.split_text(start).list()
    for at in 1..pieces.size {
      id = pieces[at].cut(']').0.to_int() else continue
      lists += 1
      (before, after) = (pieces[..at].join(start), pieces[at..].join(start))
      for extra in [id, 99] { expect read_backup("{before}{start}{extra},{after}") is none }
    }
  }

  expect lists == 13
}

test "a backup can't have an id that the page never gives out" {
  id = each(0, -1, Int.min_value())
  (start, added) = each(
    (`"skills":[[`, `{"name":"New","target":2}`),
    (`"candidates":[[`, `{"name":"New","email":""}`),
    (`"interviewers":[[`, `{"name":"New","email":""}`),
    (`"families":[[`, `"New"`),
  )
  edited = first_release.replace(start, "{start}{id},{added}],[")
  expect json.try_decode<Bank>(edited) is not none and read_backup(edited) is none
}

test "a past session in a backup can't ask one question twice" {
  var bank = bank_of([maze])
  _ = bank.record(march(2), brief_for(ada, [graphs]), [maze.id, maze.id], march(9))
  expect read_backup(json.encode(bank)) is none
}

// Adds a record of each kind, and returns how many were accepted.
fn add_records(edit bank: Bank) -> Int {
  before = bank.directory.last_id
  _ = bank.save_candidate(none, Person { name: "New" }) catch _ {}
  _ = bank.save_interviewer(none, Person { name: "New" }) catch _ {}
  _ = bank.save_skill(none, Skill { name: "New", target: 1 }) catch _ {}
  bank.directory.last_id - before
}

fn with_last_id(last_id: Int) -> Text {
  json.encode(Bank()).replace(`"last_id":0`, "\"last_id\":{last_id}")
}

test "whatever a backup's last_id, adding doesn't crash, and leaves a bank that can be restored" (
  drawn: Int,
) {
  for last_id in [drawn, max_id - 1, max_id, Int.max_value() - 1, Int.max_value()] {
    var bank = read_backup(with_last_id(last_id)) else continue
    _ = add_records(edit bank)
    expect read_backup(json.encode(bank)) == bank
  }
}

test "ids are given out up to the largest that a backup may have" {
  (spare, added) = each((3, 3), (1, 1), (0, 0))
  var bank = read_backup(with_last_id(max_id - spare)) else panic("it was turned down")
  expect add_records(edit bank) == added
  expect read_backup(with_last_id(each(-1, max_id + 1))) is none
}

test "a skill that only a past question tested stays, so that the bank can be restored" {
  var bank = bank_of([variant(1, 1, [graphs, sql])])
  _ = bank.record(march(2), brief_for(ada, [graphs]), [maze.id], march(9))
  revise(edit bank, maze, [], march(9))
  expect bank.remove_skill(sql) fails :in_use
  expect read_backup(json.encode(bank)) == bank
}

// Ada's session was to ask about the maze, and asked about joins instead.
fn corrected_bank() -> Bank {
  var bank = bank_of([maze, joins])
  id = bank.record(march(2), brief_for(ada, [sql]), [maze.id], march(9))
  bank.correct(id, [joins.id], "Swapped", march(9))
  bank
}

test "a skill stays if only a question that wasn't asked tests it" {
  var bank = corrected_bank()
  revise(edit bank, Question { ..maze, skills: [sql] }, [], march(9))
  expect bank.remove_skill(graphs) fails :in_use
  expect read_backup(json.encode(bank)) == bank
}

test "a backup is turned down if its corrections, or what wasn't asked, are damaged" {
  skipped = `"not_asked":[{"id":1,"family":1`
  (was, edited) = each(
    (skipped, `"not_asked":[{"id":1,"family":2`),
    (skipped, `"not_asked":[{"id":2,"family":2`),
    (
      `"skills":[1],"difficulty":5,"minutes":20}],"corr`,
      `"skills":[9],"difficulty":5,"minutes":20}],"corr`,
    ),
    (`"added":[2]`, `"added":[3]`),
    (`"added":[2]`, `"added":[1]`),
    (`"status":"held"`, `"status":"booked"`),
  )
  backup = json.encode(corrected_bank())
  expect backup.contains(was) and read_backup(backup.replace(was, edited)) is none
}

test "only what was asked tells a session from its copy in a backup" {
  var backup = bank_of([maze, joins])
  asked = each(maze, joins)
  _ = backup.record(march(2), brief_for(ada, [sql]), [asked.id], march(9))
  expect lost_sessions(corrected_bank(), backup).is_empty() == (asked == joins)
}

fn reword(edit bank: Bank, question: Question, now: Moment) {
  revise(edit bank, Question { ..question, wording: "New" }, [ines], now)
}

fn retire(edit bank: Bank, id: QuestionId) {
  bank.retire([id], Retirement { reason: :leaked, at: march(2) }, Map())
}

test "a session that starts while the question is open is announced, with no help from the timer" {
  var bank = bank_of([maze])
  _ = bank.book(march(5), brief_for(ada, [graphs]), [maze], march(2))
  backup = copy bank
  reword(edit bank, maze, march(3))
  expect setbacks(bank, march(4), backup) == Setbacks {}
  expect restore_at(edit bank, march(5), backup, Setbacks {}) fails :changed_elsewhere
  found = setbacks(bank, march(5), backup)
  expect found == Setbacks { reworded: bank.schedule.sessions }
  _ = restore_at(edit bank, march(5), backup, found)
  expect bank.schedule.sessions[0].questions == [maze]
}

test "only the wording of what was asked counts" {
  (question, count) = each((maze, 0), (joins, 1))
  backup = json.encode(corrected_bank()).replace(question.wording, "New")
  expect setbacks(corrected_bank(), march(9), json.decode<Bank>(backup)).reworded.size == count
}

test "setbacks are found under other ids" {
  var bank = bank_of([maze, joins])
  _ = bank.record(march(2), brief_for(ada, [graphs]), [maze.id, joins.id], march(9))
  retire(edit bank, maze.id)
  var backup = bank_of([
    Question { ..joins, id: maze.id, family: maze.family },
    Question { ..maze, id: joins.id, family: joins.family, wording: "Old" },
  ])
  backup.rename_family(maze.family, "Tables")
  backup.rename_family(joins.family, "FAMILY  1")
  _ = backup.record(march(3), brief_for(bo, [graphs]), [maze.id], march(9))
  _ = backup.record(march(2), brief_for(ada, [graphs]), [maze.id, joins.id], march(9))
  expect setbacks(bank, march(9), backup) == Setbacks {
    reworded: bank.schedule.sessions,
    revived: [maze],
    moved: [Move { question: joins, from: "Family 2", to: "Tables" }],
  }
}

type Slot = Int where 1 <= it <= 3

type Deed = record(Slot) | reword(Slot) | retire(Slot) | bring_back(Slot) | move(Slot, to: Slot)

fn carry_out(edit bank: Bank, deed: Deed, day: Moment) {
  (:record(slot) | :reword(slot) | :retire(slot) | :bring_back(slot) | :move(slot, _)) = deed
  question = copy bank.catalog.entries[QuestionId(slot)].question
  match deed {
    :record(_) => _ = bank.record(march(9), brief_for(ada, [graphs]), [question.id], march(9))
    :reword(_) => revise(edit bank, Question { ..question, wording: "{day}" }, [], day)
    :retire(_) => retire(edit bank, question.id)
    :bring_back(_) => bank.bring_back(question.id)
    :move(_, to) =>
      bank.save_question(question.id, question.draft(), :named("Family {to}"), [], day)
  }
}

// Every title is the same, and so is every session's candidate and time. Only the ids can tell them
// apart, as they can in two banks that began as one.
test "of two copies of a bank, just what differs is listed, however much is alike" (
  shared: List<Deed>,
  in_bank: List<Deed>,
  in_backup: List<Deed>,
) {
  var bank = bank_of(List.filled_by(3, at => Question {
    ..variant(at + 1, at + 1, [graphs]),
    title: "Same",
  }))

  for deed in shared { carry_out(edit bank, deed, march(2)) }
  var backup = copy bank
  for deed in in_bank { carry_out(edit bank, deed, march(3)) }
  for deed in in_backup { carry_out(edit backup, deed, march(4)) }

  found = setbacks(bank, march(10), backup)
  for id, entry in bank.catalog.entries {
    other = backup.catalog.entries[id]
    expect found.revived.has(entry.question) == (not entry.is_active() and other.is_active())
    from = bank.catalog.family_name(entry.question.family)
    to = backup.catalog.family_name(other.question.family)
    expect found.moved.first_where(it => it.question.id == id)?.to
      == if from == to { none } else { some(to) }
  }

  for session in bank.schedule.sessions {
    other = backup.schedule.get(session.id) else continue
    expect found.reworded.has(session)
      == (other.questions[0].wording != session.questions[0].wording)
  }
}
