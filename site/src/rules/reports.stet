// Saves what a past session asked, together with replacements for the bookings that this spoils.
import ./bank { Bank, is_corrected_to, only_schedules }
import ./ids { CandidateId, FamilyId, QuestionId, SessionId }
import ./offers { Impact, replacements }
import ./question { Question, swapped }
import ./refusal { Refusal, check_unchanged }
import ./schedule { Schedule }
import ./session { Brief, Session }

// `opened` is the session as staff saw it when they began to correct it.
pub type Subject = record(starts: Moment, brief: Brief) | correction(opened: Session, note: Text)

// What staff say that a past session asked.
pub data Report { subject: Subject, asked: List<QuestionId> }

pub fn Report.candidate(self) -> CandidateId {
  match @subject {
    :record(_, brief) => brief.candidate
    :correction(opened, _) => opened.brief.candidate
  }
}

// The impact's session is the booking once the choices above this one have been made.
pub data Swap { impact: Impact, chosen: List<Question> }

// A spoiled booking, with a swap for each of its spoiled questions, and what it then asks.
pub data Rebooking { booking: Session, swaps: List<Swap>, questions: List<Question> }

pub fn Rebooking.outcome(self) -> Session { Session { ..@booking, questions: @questions } }

// What staff have picked for a booking's question. Any other gets the best replacement.
pub type Picks = Map<(SessionId, QuestionId), List<Question>>

// Returns what saving would do to the bookings, soonest first.
pub fn preview(bank: Bank, now: Moment, report: Report, picks: Picks) -> List<Rebooking> {
  var trial = copy bank
  trial.catch_up(now)
  carry_out(edit trial, now, report, picks).1
}

// Returns the bank as it was just before, and the past session's id. It's refused unless `shown` is
// the preview as it stands, which is empty if no booking is spoiled.
pub fn save_report_at(
  edit bank: Bank,
  now: Moment,
  report: Report,
  picks: Picks,
  shown: [Rebooking],
) -> (Bank, SessionId) {
  claim only_schedules(old bank, bank)
  claim if succeeds {
    is_reported(old bank, bank, report, result.1)
      and only_rebooks(old bank.schedule, bank.schedule, now, result.1, shown)
  } else {
    only_rebooks(old bank.schedule, bank.schedule, now, none, [])
      and bank.schedule.sessions.size == old bank.schedule.sessions.size
  }

  bank.catch_up(now)
  var trial = copy bank
  (id, rebookings) = carry_out(edit trial, now, report, picks)
  if rebookings != shown { fail Refusal.not_previewed }
  (replace(edit bank, trial), id)
}

// The session that has this id is held, and is as staff reported it. No other has been added.
pub spec fn is_reported(before: Bank, after: Bank, report: Report, id: SessionId) -> Bool {
  past = after.schedule.get(id) else return false
  match report.subject {
    :record(starts, brief) => after.schedule.sessions.size == before.schedule.sessions.size + 1
      and before.schedule.get(id) is none
      and past == Session { id, starts, brief, questions: past.questions, status: :held }
      and past.questions.size == report.asked.size
      and every at, asked in report.asked {
        after.catalog.entries.get(asked)?.as_worded_at(starts) == past.questions[at]
      }
    :correction(opened, _) => after.schedule.sessions.size == before.schedule.sessions.size
      and before.schedule.get(id) is some(was)
      and opened == Session { ..was, status: opened.status }
      and is_corrected_to(opened, past, report.asked, after.catalog)
  }
}

// Apart from the one that's reported, a session that has started keeps all that it had, and a
// booking is just as the preview showed it, or else unchanged.
pub spec fn only_rebooks(
  before: Schedule,
  after: Schedule,
  now: Moment,
  reported: SessionId?,
  shown: [Rebooking],
) -> Bool {
  every at, was in before.sessions {
    after.sessions.get(at) is some(kept)
      and if was.status != :booked {
        was.id == reported or kept == was
      } else if was.starts <= now {
        was.id == reported or kept == Session { ..was, status: :held }
      } else if shown.any(it => it.booking == was) {
        any it in shown {
          it.booking == was and kept == Session { ..was, questions: it.questions }
        }
      } else {
        kept == was
      }
  }
}

// A bank can't hold a spoiled booking even for a moment. So the spoiled questions come out first,
// then the past changes, and then their replacements go in.
fn carry_out(
  edit bank: Bank,
  now: Moment,
  report: Report,
  picks: Picks,
) -> (SessionId, List<Rebooking>) {
  proved require every it in bank.schedule.sessions { it.status != :booked or it.starts > now }
  claim only_schedules(old bank, bank)
  claim if succeeds {
    is_reported(old bank, bank, report, result.0)
      and only_rebooks(old bank.schedule, bank.schedule, now, result.0, result.1)
  }

  seen = report.asked.filter_map(id => bank.catalog.family_of(id))
  spoiled = bank.schedule.upcoming().filter(booking => {
    booking.brief.candidate == report.candidate()
      and booking.questions.any(it => seen.has(it.family))
  })

  prove every it in spoiled { bank.schedule.get(it.id) == it }
  take_out(edit bank, now, spoiled, seen)
  id = change_the_past(edit bank, now, report)
  rebookings = put_back(edit bank, now, spoiled, seen, picks)
  prove every it in rebookings { (old bank.schedule).get(it.booking.id) == it.booking }
  (id, rebookings)
}

// Only these bookings have changed, and they're still bookings.
spec fn only_touches(before: Bank, after: Bank, bookings: [Session]) -> Bool {
  only_schedules(before, after)
    and after.schedule.sessions.size == before.schedule.sessions.size
    and every at, was in before.schedule.sessions {
      kept = after.schedule.sessions[at]
      kept == was
        or (was.status == :booked
          and kept.status == :booked
          and bookings.any(it => it.id == was.id))
    }
}

fn take_out(edit bank: Bank, now: Moment, spoiled: [Session], seen: [FamilyId]) {
  claim only_touches(old bank, bank, spoiled)

  for booking in spoiled {
    invariant only_touches(old bank, bank, spoiled)

    var unspoiled = copy booking
    unspoiled.questions.retain(it => not seen.has(it.family))
    bank.amend(unspoiled, now)
  }
}

fn put_back(
  edit bank: Bank,
  now: Moment,
  spoiled: [Session],
  seen: [FamilyId],
  picks: Picks,
) -> List<Rebooking> {
  claim only_touches(old bank, bank, spoiled)
  claim if succeeds { are_rebooked(bank.schedule, spoiled, result) }

  var rebookings = List<Rebooking>()
  for at, booking in spoiled {
    invariant only_touches(old bank, bank, spoiled)
    invariant are_rebooked(bank.schedule, spoiled[..at], rebookings)

    rebooking = rebook(bank, booking, seen, picks)
    bank.amend(rebooking.outcome(), now)
    rebookings.push(rebooking)
  }

  rebookings
}

spec fn are_rebooked(schedule: Schedule, spoiled: [Session], rebookings: [Rebooking]) -> Bool {
  rebookings.size == spoiled.size and every at, booking in spoiled {
    rebookings[at].booking == booking and any it in rebookings {
      it.booking.id == booking.id
        and schedule.get(booking.id) == Session { ..it.booking, questions: it.questions }
    }
  }
}

fn change_the_past(edit bank: Bank, now: Moment, report: Report) -> SessionId {
  claim only_schedules(old bank, bank)
  claim if succeeds {
    is_reported(old bank, bank, report, result) and every at, was in old bank.schedule.sessions {
      if was.id == result { was.status != :booked } else { bank.schedule.sessions.get(at) == was }
    }
  }

  match report.subject {
    :record(starts, brief) => bank.record(starts, brief, report.asked, now)
    :correction(opened, note) => {
      check_unchanged(opened, bank.schedule.get(opened.id))
      bank.correct(opened.id, report.asked, note, now)
      opened.id
    }
  }
}

// A spoiled question that's still to be swapped keeps its time and its skills until its turn.
fn rebook(bank: Bank, booking: Session, seen: [FamilyId], picks: Picks) -> Rebooking {
  claim result.booking == booking
  claim result.swaps.map(it => it.impact.outgoing)
    == booking.questions.filter(it => seen.has(it.family))
  claim every swap in result.swaps {
    impact = swap.impact
    impact.found == replacements(bank, booking.brief, impact.session.questions, impact.outgoing)
      and (swap.chosen.is_empty() or impact.found.options.has(swap.chosen))
  }

  var session = copy booking
  var swaps = List<Swap>()
  for outgoing in booking.questions.filter(it => seen.has(it.family)) {
    found = replacements(bank, session.brief, session.questions, outgoing)
    impact = Impact { session, outgoing, found }
    chosen = impact.choice(copy picks.get((booking.id, outgoing.id)))
    session.questions = swapped(session.questions, outgoing.id, chosen)
    swaps.push(Swap { impact, chosen })
  }

  Rebooking { booking, swaps, questions: session.questions }
}
