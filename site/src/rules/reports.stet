// Saves what a past session asked, together with replacements for the bookings that this spoils.
import ./bank { Bank }
import ./ids { CandidateId, FamilyId, QuestionId, SessionId }
import ./offers { Impact, replacements }
import ./question { Question }
import ./refusal { Refusal, check_unchanged }
import ./session { Brief, Session }

// `opened` is the session as staff saw it when they began to correct it.
pub type Subject = record(starts: Moment, brief: Brief) | correction(opened: Session, note: Text)

// What staff say that a past session asked.
pub data Report { subject: Subject, asked: List<QuestionId> }

pub fn Report.candidate(self) -> CandidateId {
  match @subject {
    :record(_, brief) => brief.candidate
    :correction(opened, _) => opened.brief.candidate
  }
}

// The impact's session is the booking once the choices above this one have been made.
pub data Swap { impact: Impact, chosen: List<Question> }

// A spoiled booking, with a swap for each of its spoiled questions, and what it then asks.
pub data Rebooking { booking: Session, swaps: List<Swap>, questions: List<Question> }

pub fn Rebooking.outcome(self) -> Session { Session { ..@booking, questions: @questions } }

// What staff have picked for a booking's question. Any other gets the best replacement.
pub type Picks = Map<(SessionId, QuestionId), List<Question>>

// Returns what saving would do to the bookings, soonest first.
pub fn preview(bank: Bank, now: Moment, report: Report, picks: Picks) -> List<Rebooking> {
  var trial = copy bank
  trial.catch_up(now)
  carry_out(edit trial, now, report, picks).1
}

// Returns the bank as it was just before, and the past session's id. It's refused unless `shown` is
// the preview as it stands, which is empty if no booking is spoiled.
pub fn save_report_at(
  edit bank: Bank,
  now: Moment,
  report: Report,
  picks: Picks,
  shown: [Rebooking],
) -> (Bank, SessionId) {
  bank.catch_up(now)
  var trial = copy bank
  (id, rebookings) = carry_out(edit trial, now, report, picks)
  if rebookings != shown { fail Refusal.not_previewed }
  (replace(edit bank, trial), id)
}

// A bank can't hold a spoiled booking even for a moment. So the spoiled questions come out first,
// then the past changes, and then their replacements go in.
fn carry_out(
  edit bank: Bank,
  now: Moment,
  report: Report,
  picks: Picks,
) -> (SessionId, List<Rebooking>) {
  seen = report.asked.filter_map(id => bank.catalog.family_of(id))
  spoiled = bank.schedule.upcoming().filter(booking => {
    booking.brief.candidate == report.candidate()
      and booking.questions.any(it => seen.has(it.family))
  })

  for booking in spoiled {
    var unspoiled = copy booking
    unspoiled.questions.retain(it => not seen.has(it.family))
    bank.amend(unspoiled, now)
  }

  id = change_the_past(edit bank, now, report)
  var rebookings = List<Rebooking>()
  for booking in spoiled {
    rebooking = rebook(bank, booking, seen, picks)
    bank.amend(rebooking.outcome(), now)
    rebookings.push(rebooking)
  }

  (id, rebookings)
}

fn change_the_past(edit bank: Bank, now: Moment, report: Report) -> SessionId {
  match report.subject {
    :record(starts, brief) => bank.record(starts, brief, report.asked, now)
    :correction(opened, note) => {
      check_unchanged(opened, bank.schedule.get(opened.id))
      bank.correct(opened.id, report.asked, note, now)
      opened.id
    }
  }
}

// A spoiled question that's still to be swapped keeps its time and its skills until its turn.
fn rebook(bank: Bank, booking: Session, seen: [FamilyId], picks: Picks) -> Rebooking {
  var session = copy booking
  var swaps = List<Swap>()
  for outgoing in booking.questions.filter(it => seen.has(it.family)) {
    found = replacements(bank, session.brief, session.questions, outgoing)
    impact = Impact { session, outgoing, found }
    chosen = impact.choice(copy picks.get((booking.id, outgoing.id)))
    session = session.with_swap(outgoing.id, chosen)
    swaps.push(Swap { impact, chosen })
  }

  Rebooking { booking, swaps, questions: session.questions }
}
