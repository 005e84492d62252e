import json
import ./backups { read_backup }
import ./helpers { ada, bank_of, bo, brief_for, graphs, march, sql, variant }
import ./question { swapped }

const maze = variant(1, 1, [graphs])
const labyrinth = variant(2, 1, [graphs])
const routes = variant(3, 2, [graphs])
const joins = variant(4, 3, [sql])
const trees = variant(5, 4, [graphs, sql], minutes: 40, difficulty: 6)
const indexes = variant(6, 5, [sql], minutes: 10, difficulty: 4)
const questions = [maze, labyrinth, routes, joins, trees, indexes]
const for_ada = brief_for(ada, [graphs])

fn correction_of(bank: Bank, id: Int, asked: [QuestionId]) -> Report {
  Report { subject: :correction(bank.schedule.sessions[id - 1], ""), asked }
}

// Ada was asked about routes, and she and Bo are both booked for the maze.
fn booked_bank() -> Bank {
  var bank = bank_of(questions)
  _ = bank.record(march(2), for_ada, [routes.id], march(3))
  _ = bank.book(march(9), for_ada, [maze, joins], march(3))
  _ = bank.book(march(9), brief_for(bo, [graphs]), [maze], march(3))
  bank
}

test "a family that a correction frees can replace one that it spoils" {
  var bank = booked_bank()
  report = correction_of(bank, 1, [labyrinth.id])
  shown = preview(bank, march(3), report, Map())
  expect shown.flat_map(it => it.swaps).map(it => it.impact.found.options) == [[[routes], [trees]]]
  (before, _) = save_report_at(edit bank, march(3), report, Map(), shown)
  expect bank.schedule.sessions.map(it => it.questions) == [[labyrinth], [routes, joins], [maze]]
  expect before == booked_bank()
}

test "a report is refused whole if its preview wasn't shown, or no longer stands" {
  var bank = booked_bank(), now = march(3)
  report = correction_of(bank, 1, [labyrinth.id])
  var shown = preview(bank, now, report, Map())
  match each(0..4) {
    0 => shown.clear()
    1 => bank.amend(bank.schedule.sessions[1].with_swap(joins.id, [indexes]), now)
    2 => _ = bank.book(march(8), for_ada, [trees], now)
    else => now = march(9)
  }

  bank.catch_up(now)
  before = copy bank
  expect save_report_at(edit bank, now, report, Map(), shown) fails :not_previewed
  expect bank == before
}

test "a booking that has started is left as it is, even if no timer has noticed" {
  var bank = booked_bank()
  report = correction_of(bank, 1, [labyrinth.id])
  expect preview(bank, march(9), report, Map()).is_empty()
  _ = save_report_at(edit bank, march(9), report, Map(), [])
  expect bank.schedule.sessions.map(it => it.questions) == [[labyrinth], [maze, joins], [maze]]
}

test "a correction isn't saved over one that was made meanwhile" {
  var bank = booked_bank()
  report = correction_of(bank, 1, [trees.id])
  bank.correct(SessionId(1), [indexes.id], "", march(3))
  expect save_report_at(edit bank, march(3), report, Map(), []) fails :changed_elsewhere
}

type Place = Int where 0 <= it < 6

// `question` is picked for each spoiled question, whether or not it's on offer.
data Telling { is_correction: Bool, asked: [Place; 3], question: Place? }

// Works out the offers the slow way, from a list of sessions in which the spoiled questions stay
// until their turn comes.
fn plain_options(sessions: [Session], booking: Session, outgoing: Question) -> List<Question> {
  kept = booking.questions.filter(it => it != outgoing)
  met = sessions.filter(it => it.brief.candidate == ada).flat_map(it => it.questions)
  questions.filter(option => {
    met.all(it => it.family != option.family)
      and kept.sum(it => it.minutes) + option.minutes <= booking.brief.minutes
      and option.skills.any(skill => outgoing.skills.has(skill))
      and booking.brief.skills.all(skill => {
        not outgoing.skills.has(skill) or (kept + [option]).any(it => it.skills.has(skill))
      })
  })
}

test "spoiled questions are offered and replaced as they would be by hand, one at a time" (
  planned: [(Place, Place, Bool); 3],
  tellings: [Telling; 3],
) {
  var bank = bank_of(questions)
  _ = bank.record(march(2), for_ada, [routes.id], march(3))
  for at, (first, second, is_ada) in planned {
    brief = brief_for(if is_ada or at > 0 { ada } else { bo }, questions[first].skills)
    _ = bank.book(march(20 - at), brief, [questions[first], questions[second]], march(3)) catch _ {}
  }

  for telling in tellings {
    asked = Set.of(telling.asked.map(at => questions[at].id)).keys()
    var sessions = copy bank.schedule.sessions
    var picks = Picks()
    for session in sessions {
      for it in session.questions {
        picks[(session.id, it.id)] = if telling.question is some(at) { [questions[at]] } else { [] }
      }
    }

    is_same = sessions[0].questions.size == asked.size and asked.all(it => sessions[0].asks(it))
    if telling.is_correction and is_same { continue }
    var report = correction_of(bank, 1, asked)
    if not telling.is_correction { report.subject = :record(march(2), for_ada) }
    shown = preview(bank, march(3), report, picks)
    (_, id) = save_report_at(edit bank, march(3), report, picks, shown)
    past = bank.schedule.sessions[Int(id) - 1]
    expect past.questions.size == asked.size and asked.all(it => past.asks(it))
    if telling.is_correction { sessions[0] = past } else { sessions.push(past) }

    // The later that a booking was made, the sooner it is.
    var swaps = shown.flat_map(it => it.swaps).reversed()
    for at in reverse 0..sessions.size {
      if sessions[at].status != :booked or sessions[at].brief.candidate != ada { continue }
      for outgoing in sessions[at].questions.filter(it => past.has_family(it.family)) {
        swap = swaps.pop() else panic("a spoiled question wasn't previewed")
        options = swap.impact.found.options
        singles = plain_options(sessions, sessions[at], outgoing)
        expect swap.impact.outgoing == outgoing
        expect options.count(it => it.size == 1) == singles.size
        expect singles.all(it => options.has([it]))
        picked = picks[(sessions[at].id, outgoing.id)]
        chosen = if picked.is_empty() or options.has(picked) {
          picked
        } else {
          options.first() else []
        }

        sessions[at].questions = swapped(sessions[at].questions, outgoing.id, chosen)
      }
    }

    expect swaps.is_empty() and bank.schedule.sessions == sessions
    expect read_backup(json.encode(bank)) == bank
  }
}
