import ./directory { Person, Skill }
import ./helpers { ada, bank_of, brief_for, corrected_bank, graphs, march, revise, sql, variant }
import ./question { Question }

const maze = variant(1, 1, [graphs])

const first_release: Str = embed "first_release.json"

test "a backup that the first release wrote is accepted" {
  expect read_backup(first_release) == json.decode<Bank>(first_release)
}

test "no list of ids in a backup can have one twice, or one that's unknown" {
  var lists = 0
  for start in [`"skills":[`, `"trained":[`] {
    pieces = first_release.split_text(start).list()
    for at in 1..pieces.size {
      id = pieces[at].cut(']').0.to_int() else continue
      lists += 1
      (before, after) = (pieces[..at].join(start), pieces[at..].join(start))
      for extra in [id, 99] { expect read_backup("{before}{start}{extra},{after}") is none }
    }
  }

  expect lists == 13
}

test "a backup can't have an id that the page never gives out" {
  id = each(0, -1, Int.min_value())
  (start, added) = each(
    (`"skills":[[`, `{"name":"New","target":2}`),
    (`"candidates":[[`, `{"name":"New","email":""}`),
    (`"interviewers":[[`, `{"name":"New","email":""}`),
    (`"families":[[`, `"New"`),
  )
  edited = first_release.replace(start, "{start}{id},{added}],[")
  expect json.try_decode<Bank>(edited) is not none and read_backup(edited) is none
}

test "a past session in a backup can't ask one question twice" {
  var bank = bank_of([maze])
  _ = bank.record(march(2), brief_for(ada, [graphs]), [maze.id, maze.id], march(9))
  expect read_backup(json.encode(bank)) is none
}

// Adds a record of each kind, and returns how many were accepted.
fn add_records(edit bank: Bank) -> Int {
  before = bank.directory.last_id
  _ = bank.save_candidate(none, Person { name: "New" }) catch _ {}
  _ = bank.save_interviewer(none, Person { name: "New" }) catch _ {}
  _ = bank.save_skill(none, Skill { name: "New", target: 1 }) catch _ {}
  bank.directory.last_id - before
}

fn with_last_id(last_id: Int) -> Text {
  json.encode(Bank()).replace(`"last_id":0`, "\"last_id\":{last_id}")
}

test "whatever a backup's last_id, adding doesn't crash, and leaves a bank that can be restored" (
  drawn: Int,
) {
  for last_id in [drawn, max_id - 1, max_id, Int.max_value() - 1, Int.max_value()] {
    var bank = read_backup(with_last_id(last_id)) else continue
    _ = add_records(edit bank)
    expect read_backup(json.encode(bank)) == bank
  }
}

test "ids are given out up to the largest that a backup may have" {
  (spare, added) = each((3, 3), (1, 1), (0, 0))
  var bank = read_backup(with_last_id(max_id - spare)) else panic("it was turned down")
  expect add_records(edit bank) == added
  expect read_backup(with_last_id(each(-1, max_id + 1))) is none
}

test "a skill that only a past question tested stays, so that the bank can be restored" {
  var bank = bank_of([variant(1, 1, [graphs, sql])])
  _ = bank.record(march(2), brief_for(ada, [graphs]), [maze.id], march(9))
  revise(edit bank, maze, [], march(9))
  expect bank.remove_skill(sql) fails :in_use
  expect read_backup(json.encode(bank)) == bank
}

test "a skill stays if only a question that wasn't asked tests it" {
  var bank = corrected_bank()
  revise(edit bank, Question { ..maze, skills: [sql] }, [], march(9))
  expect bank.remove_skill(graphs) fails :in_use
  expect read_backup(json.encode(bank)) == bank
}

test "a backup is turned down if its corrections, or what wasn't asked, are damaged" {
  skipped = `"not_asked":[{"id":1,"family":1`
  (was, edited) = each(
    (skipped, `"not_asked":[{"id":1,"family":2`),
    (skipped, `"not_asked":[{"id":2,"family":2`),
    (
      `"skills":[1],"difficulty":5,"minutes":20}],"corr`,
      `"skills":[9],"difficulty":5,"minutes":20}],"corr`,
    ),
    (`"added":[2]`, `"added":[3]`),
    (`"added":[2]`, `"added":[1]`),
    (`"status":"held"`, `"status":"booked"`),
  )
  backup = json.encode(corrected_bank())
  expect backup.contains(was) and read_backup(backup.replace(was, edited)) is none
}
