import ./backups { read_backup }
import ./catalog { Entry }
import ./reports { Report, Subject, preview, save_report_at }
import ./session { Correction }
import ./helpers {
  ada, bank_of, bo, brief_for, design, graphs, ines, jon, march, revise, sql, variant,
}

const maze = variant(1, 1, [graphs])
const joins = variant(2, 2, [sql])
const for_ada = brief_for(ada, [graphs])

test "a new wording reaches booked sessions, and not past ones" {
  var bank = bank_of([maze])
  _ = bank.book(march(2), for_ada, [maze], march(1))
  _ = bank.book(march(9), brief_for(bo, [graphs]), [maze], march(1))
  bank.catch_up(march(5))
  revise(edit bank, Question { ..maze, wording: "New" }, [ines], march(5))
  _ = bank.record(march(3), for_ada, [maze.id], march(6))
  wordings = bank.schedule.sessions.map(session => session.questions[0].wording)
  expect wordings == ["Wording 1", "New", "Wording 1"]
}

test "a change that would spoil a booking is refused whole" {
  var bank = bank_of([maze])
  _ = bank.book(march(9), for_ada, [maze], march(1))
  before = copy bank
  spoiled = each(
    Question { ..maze, difficulty: 7 },
    Question { ..maze, minutes: 61 },
    Question { ..maze, skills: [sql] },
  )
  expect revise(edit bank, spoiled, [ines], march(2)) fails :booked(_)
  expect revise(edit bank, maze, [jon], march(2)) fails :booked(_)
  expect bank.set_training([maze.id], ines, false) fails :booked(_)
  expect bank == before
}

test "a booking needs its skills covered, a trained interviewer and current questions" {
  var bank = bank_of([maze, joins])
  (now, later) = (march(2), march(9))
  expect bank.book(later, for_ada, [joins], now) fails :not_covered
  expect bank.book(later, Brief { ..for_ada, interviewer: jon }, [maze], now) fails :not_askable
  expect bank.book(later, for_ada, [Question { ..maze, wording: "Old" }], now) fails :not_askable
  expect bank.book(march(1), for_ada, [maze], now) fails :in_the_past
  expect bank.record(later, for_ada, [maze.id], now) fails :in_the_future
}

test "retiring replaces a question in booked sessions, and needs a choice for each" {
  routes = variant(3, 3, [graphs])
  var bank = bank_of([maze, joins, routes])
  _ = bank.record(march(1), brief_for(bo, [graphs]), [maze.id], march(2))
  booked = bank.book(march(9), for_ada, [maze, joins], march(2))
  leak = Retirement { reason: :leaked, at: march(3) }
  expect bank.retire([maze.id], leak, Map()) fails :booked(_)

  var choices = Map<SessionId, List<Question>>()
  choices[booked] = [routes]
  bank.retire([maze.id], leak, choices)
  expect bank.schedule.sessions.map(session => session.questions) == [[maze], [routes, joins]]
  bank.bring_back(maze.id)
  expect bank.catalog.entries[maze.id].is_active()
}

test "a correction keeps every question, and lists what it changed" {
  var bank = bank_of([maze, joins])
  id = bank.record(march(2), for_ada, [maze.id], march(3))
  for question in [maze, joins] {
    revise(edit bank, Question { ..question, wording: "New" }, [], march(4))
  }

  bank.correct(id, [joins.id, joins.id], "Swapped", march(5))
  expect bank.schedule.get(id)?.questions == [joins] and bank.schedule.get(id)?.not_asked == [maze]
  expect bank.schedule.has_met(ada, joins.family) and not bank.schedule.has_met(ada, maze.family)

  bank.call_off(id, :held)
  bank.correct(id, [maze.id], "", march(6))
  expect bank.schedule.sessions == [
    Session {
      id,
      starts: march(2),
      brief: for_ada,
      questions: [maze],
      status: :held,
      not_asked: [joins],
      corrections: [
        Correction {
          at: march(5),
          was_missed: false,
          now_asked: [],
          now_not_asked: [maze.id],
          added: [joins.id],
          note: "Swapped",
        },
        Correction {
          at: march(6),
          was_missed: true,
          now_asked: [maze.id],
          now_not_asked: [],
          added: [],
          note: "",
        },
      ],
    },
  ]
}

test "a correction needs a past session, something asked and something changed" {
  var bank = bank_of([maze, joins])
  canceled = bank.book(march(9), for_ada, [maze], march(1))
  bank.call_off(canceled, :booked)
  booked = bank.book(march(9), brief_for(ada, [sql]), [joins], march(1))
  held = bank.record(march(2), for_ada, [maze.id], march(3))
  before = copy bank
  expect bank.correct(each(booked, canceled), [maze.id, joins.id], "", march(3)) fails :not_past
  expect bank.correct(held, [], "", march(3)) fails :nothing_asked
  expect bank.correct(held, [maze.id], "A note", march(3)) fails :nothing_corrected
  expect bank.correct(held, [QuestionId(3)], "", march(3)) fails :gone
  expect bank.correct(held, [joins.id], "", march(3)) fails :booked(_)
  expect bank == before
}

test "a family stays met while another session has it" {
  var bank = bank_of([maze, joins])
  first = bank.record(march(2), for_ada, [maze.id], march(9))
  second = bank.record(march(3), for_ada, [maze.id], march(9))
  bank.correct(first, [joins.id], "", march(9))
  expect bank.schedule.has_met(ada, maze.family)
  bank.correct(second, [joins.id], "", march(9))
  expect not bank.schedule.has_met(ada, maze.family)
}

// Saves a question as the form does once its family has been changed.
fn move_to(edit bank: Bank, family: Str, question: Question, now: Moment = march(5)) {
  bank.save_question(question.id, question.draft(), :named(family), [ines], now)
}

// A canceled, a held, a missed, a corrected and a booked session each list this second question.
fn sessions_with(question: Question) -> Bank {
  var bank = bank_of([variant(1, 1, [sql]), question, variant(3, 2, [graphs])])
  bank.call_off(bank.book(march(9), for_ada, [question], march(1)), :booked)
  _ = bank.record(march(2), for_ada, [QuestionId(1), question.id], march(3))
  bank.call_off(bank.record(march(2), for_ada, [question.id], march(3)), :held)
  bank.correct(
    bank.record(march(2), for_ada, [question.id], march(3)),
    [QuestionId(1)],
    "",
    march(3),
  )
  _ = bank.book(march(9), brief_for(bo, [graphs]), [question], march(3))
  revise(edit bank, Question { ..question, wording: "New" }, [ines], march(4))
  bank
}

test "a moved question leaves the bank as though it had always been in its new family" {
  var bank = sessions_with(variant(2, 2, [graphs]))
  move_to(edit bank, " FAMILY 1", Question { ..variant(2, 2, [graphs]), wording: "New" })
  expect bank == sessions_with(variant(2, 1, [graphs]))
  expect read_backup(json.encode(bank)) == bank
}

type Meeting = seen | booked_apart | booked_together

test "a move is refused whole if a candidate would be booked for a family that isn't new" {
  var bank = bank_of([maze, joins])
  meeting = each(Meeting.all)
  set: List<Question> = if meeting == :booked_together { [maze, joins] } else { [maze] }
  booked = bank.book(march(9), for_ada, set, march(1))
  if meeting == :seen { _ = bank.record(march(2), for_ada, [joins.id], march(3)) }
  if meeting == :booked_apart {
    _ = bank.book(march(8), brief_for(ada, [sql]), [joins], march(1))
  }

  before = copy bank
  (moving, family) = each((maze, "Family 2"), (joins, "Family 1"))
  draft = Question { ..moving, wording: "New" }
  expect move_to(edit bank, family, draft) fails Refusal.met_twice(booked, maze.title)
  expect bank == before

  bank.call_off(booked, :booked)
  expect move_to(edit bank, family, draft) succeeds
}

test "a move isn't saved if another of the form's changes is refused" {
  var bank = bank_of([maze])
  _ = bank.book(march(9), for_ada, [maze], march(1))
  before = copy bank
  expect move_to(edit bank, "Other", Question { ..maze, difficulty: 7 }) fails :booked(_)
  expect move_to(edit bank, "Other", Question { ..maze, title: "" }) fails :no_title
  expect move_to(edit bank, " ", maze) fails :no_family
  expect bank == before
}

test "a person or a skill can be removed unless it's in use" {
  var bank = bank_of([maze, joins])
  bank.set_training([maze.id], jon, true)
  bank.call_off(bank.book(march(9), for_ada, [maze], march(1)), :booked)
  expect bank.remove_candidate(ada) fails :in_use
  expect bank.remove_interviewer(ines) fails :in_use
  expect bank.remove_skill(sql) fails :in_use
  bank.remove_candidate(bo)
  bank.remove_interviewer(jon)
  bank.remove_skill(design)
  expect bank.catalog.entries[maze.id].trained == [ines]
  expect bank.book(march(9), brief_for(bo, [graphs]), [maze], march(1)) fails :gone
}

// The first release wrote this, after a rewording, a retirement, a cancellation and three removals.
const first_release: Str = embed "first_release.json"

test "a bank that the first release saved is still read" {
  bank = json.decode<Bank>(first_release)
  expect bank.schedule.sessions.map(it => it.status) == [:held, :canceled, :booked]
  expect bank.schedule.sessions[0].questions == [maze]
}

test "a question in the first release's bank can be moved, and the backup is then accepted" {
  var bank = json.decode<Bank>(first_release)
  for entry in bank.catalog.entries.values() {
    was = entry.question
    bank.save_question(was.id, was.draft(), :named("New {Int(was.id)}"), entry.trained, march(5))
    expect bank.catalog.entries[was.id]
      == Entry { ..entry, question: Question { ..was, family: FamilyId(3 + Int(was.id)) } }
    expect read_backup(json.encode(bank)) == bank
  }

  expect bank.catalog.families_in_use().values() == ["New 1", "New 2", "New 3"]
}

test "a saved bank isn't read if it mentions something that it lacks" {
  (was, edited) = each(
    (`,[5,{"name":"Bo","email":""}]`, ""),
    (`"candidate":4,"interviewer":6`, `"candidate":4,"interviewer":7`),
    (`"skills":[1],"band"`, `"skills":[3],"band"`),
    (`,[2,{"name":"SQL","target":2}]`, ""),
    (`"trained":[6]`, `"trained":[6,7]`),
    (`"questions":[{"id":1,"family":1`, `"questions":[{"id":4,"family":1`),
    (`"questions":[{"id":1,"family":1`, `"questions":[{"id":1,"family":2`),
  )
  expect json.try_decode<Bank>(first_release.replace(was, edited)) is none
}

type Pick = Int where 0 <= it < 4

const picks: List<Pick> = [0, 1, 2, 3]

type Step =
  | book(is_ada: Bool, question: Pick, days_ahead: Pick)
  | record(is_ada: Bool, question: Pick, days_ago: Pick)
  | correct(session: Pick, question: Pick)
  | reword(question: Pick)
  | move(question: Pick, family: Pick)
  | call_off(session: Pick)
  | wait_a_day

data Visit {
  candidate: CandidateId,
  question: Pick?,  // This is none if it was spoiled, and had no replacement.
  starts: Moment,
  skipped: List<Pick> = [],
  is_off: Bool = false,
  is_canceled: Bool = false,
}

data Rewording { question: Pick, at: Moment, wording: Text }

const two_families = [
  maze,
  variant(2, 1, [graphs]),
  variant(3, 2, [graphs]),
  variant(4, 2, [graphs]),
]

// The diary's families are just a name for each question, and its visits know nothing of them.
fn family_name(family: Pick) -> Text { "Family {family + 1}" }

// Makes a change as the page does, and returns false if it's refused.
fn is_accepted(
  edit bank: Bank,
  now: Moment,
  make_change: pure fn(edit Bank, Moment) fails Refusal,
) -> Bool {
  _ = change_at(edit bank, now, make_change) catch _ { return false }
  true
}

// No timer runs here, so it's left to each change to notice the sessions that have started.
test "the bank agrees with a plain diary on who has seen what, and in which words" (
  steps: List<Step>,
) {
  var bank = bank_of(two_families), now = march(9)
  var visits = List<Visit>(), rewordings = List<Rewording>()
  var families: List<Pick> = [0, 0, 1, 1]
  for step in steps {
    now += 1m
    match step {
      :book(is_ada, question, days) => {
        brief = brief_for(if is_ada { ada } else { bo }, [graphs])
        asked = latest(bank, question)
        starts = now + 24h * days
        is_added = is_accepted(edit bank, now, (edit it, moment) => {
          _ = it.book(starts, brief, [copy asked], moment)
        })

        expect is_added == not has_met(visits, families, brief.candidate, question)
        if is_added {
          visits.push(Visit { candidate: brief.candidate, question, starts })
        }
      }
      :record(is_ada, question, days) => {
        brief = brief_for(if is_ada { ada } else { bo }, [graphs])
        starts = now - 24h * days
        expect is_reported(edit bank, now, :record(starts, brief), question)
        visits.push(Visit { candidate: brief.candidate, question, starts })
        rebook(edit visits, families, brief.candidate, question, now)
      }
      :correct(at, question) => if at < visits.size {
        visit = copy visits[at]
        may_correct = visit.starts <= now
          and not visit.is_canceled
          and (visit.is_off or visit.question != question)
        bank.catch_up(now)
        subject = Subject.correction(bank.schedule.sessions[at], "")
        expect is_reported(edit bank, now, subject, question) == may_correct
        if may_correct {
          var skipped = visit.skipped
          if visit.question is some(was) { skipped.push(was) }
          skipped.retain(it => it != question)
          visits[at] = Visit { ..visit, question, skipped, is_off: false }
          rebook(edit visits, families, visit.candidate, question, now)
        }
      }
      :reword(question) => {
        draft = Question { ..latest(bank, question), wording: "Written at {now}" }
        expect is_accepted(
          edit bank,
          now,
          (edit it, moment) => revise(edit it, draft, [ines], moment),
        )
        rewordings.push(Rewording { question, at: now, wording: draft.wording })
      }
      :move(question, family) => {
        var moved = copy families
        moved[question] = family
        draft = latest(bank, question)
        is_moved = is_accepted(
          edit bank,
          now,
          (edit it, moment) => move_to(edit it, family_name(family), draft, now: moment),
        )
        expect is_moved == are_bookings_new(visits, moved, now)
        if is_moved { families = moved }
      }
      :call_off(at) => if edit visits.get(at) is some(visit) and not visit.is_off {
        seen = if visit.starts <= now { Status.held } else { Status.booked }
        expect call_off_at(edit bank, now, SessionId(at + 1), seen) succeeds
        (visit.is_off, visit.is_canceled) = (true, seen == :booked)
      }
      :wait_a_day => now += 24h
    }

    expect_agreement(bank, visits, families, rewordings)
  }

  expect read_backup(json.encode(bank)) == bank
}

fn latest(bank: Bank, question: Pick) -> Question {
  bank.catalog.entries[two_families[question].id].question
}

// Saves what a past session asked, with the best replacements, and returns false if it's refused.
fn is_reported(edit bank: Bank, now: Moment, subject: Subject, question: Pick) -> Bool {
  report = Report { subject, asked: [two_families[question].id] }
  shown = preview(bank, now, report, Map()) catch _ { return false }
  _ = save_report_at(edit bank, now, report, Map(), shown) catch _ { return false }
  true
}

fn Visit.has_family_of(self, families: [Pick], question: Pick) -> Bool {
  asked = @question else return false
  not @is_off and families[asked] == families[question]
}

fn meetings(visits: [Visit], families: [Pick], candidate: CandidateId, question: Pick) -> Int {
  visits.count(it => it.candidate == candidate and it.has_family_of(families, question))
}

fn has_met(visits: [Visit], families: [Pick], candidate: CandidateId, question: Pick) -> Bool {
  meetings(visits, families, candidate, question) > 0
}

// Whether each booking is the only time that its candidate meets that family.
fn are_bookings_new(visits: [Visit], families: [Pick], now: Moment) -> Bool {
  visits.all(visit => {
    question = visit.question else return true
    visit.is_off
      or visit.starts <= now
      or meetings(visits, families, visit.candidate, question) == 1
  })
}

// A booking for the family that was seen gets the first question of the least used family that's
// still new, if there is one.
fn rebook(
  edit visits: List<Visit>,
  families: [Pick],
  candidate: CandidateId,
  seen: Pick,
  now: Moment,
) {
  at = visits.find_where(
    it => it.starts > now and it.candidate == candidate and it.has_family_of(families, seen)
  ) else return
  fresh = picks.filter(it => not has_met(visits, families, candidate, it))
  visits[at].question =
    fresh.sorted_by(it => visits.count(visit => visit.has_family_of(families, it))).first()
}

fn expect_agreement(bank: Bank, visits: [Visit], families: [Pick], rewordings: [Rewording]) {
  names = families.map(family_name)
  expect picks.map(it => bank.catalog.family_name(latest(bank, it).family)) == names
  expect bank.catalog.families_in_use().values().sorted() == Set.of(names).keys().sorted()

  for at, visit in visits {
    if visit.is_off { continue }
    session = bank.schedule.sessions[at]
    expect session.questions.map(it => it.id).first()
      == visit.question.map(it => two_families[it].id)
    expect session.not_asked.map(it => Int(it.id) - 1).sorted()
      == visit.skipped.map(it => Int(it)).sorted()
    for question in session.listed() {
      pick = Int(question.id) - 1
      rewording = rewordings.last_where(it => it.question == pick and it.at <= visit.starts)
      expect question.wording == (rewording?.wording else two_families[pick].wording)
    }
  }

  for candidate in [ada, bo] {
    for pick in picks {
      expect bank.schedule.has_met(candidate, latest(bank, pick).family)
        == has_met(visits, families, candidate, pick)
    }
  }
}
