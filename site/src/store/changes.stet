// The ways in which a screen changes the bank. Each offers an Undo.
part of store

// Saves a change, and then shows `notice` with an Undo.
pub fn change<R: Owned + Copy>(
  notice: Str,
  make_change: pure fn(edit Bank, Moment) -> R fails Refusal,
) -> R fails Refusal {
  claim if succeeds { change_at returned _ }

  moment = Clock.now()
  (before, outcome) = save(it => change_at(edit it, moment, make_change))
  offer_undo(notice, before, @bank)
  outcome
}

pub fn call_off(id: SessionId, seen: Status) {
  claim if succeeds { call_off_at returned _ }

  moment = Clock.now()
  before = save(it => call_off_at(edit it, moment, id, seen))
  offer_undo("The session is called off.", before, @bank)
}

// `shown` has the changes to bookings that staff were shown.
pub fn save_report(report: Report, picks: Picks, shown: [Rebooking]) -> SessionId {
  claim if succeeds { save_report_at(shown: shown) returned _ }

  moment = Clock.now()

  // If this is refused, the preview that's shown next has to know the time too.
  catch_up(moment)
  (before, id) = save(it => save_report_at(edit it, moment, report, picks, shown))
  done = if report.subject is :record(..) { "recorded" } else { "corrected" }
  offer_undo("The session was {done}.", before, @bank)
  id
}

pub fn start_again(is_example: Bool) {
  fresh = first_bank(is_example)
  before = save(it => replace(edit it, copy fresh))
  finish_replacing(before, is_example)
}

// `announced` has what staff were told would be lost or taken back.
pub fn restore(backup: Bank, announced: Setbacks) {
  claim if succeeds { restore_at(announced: announced) returned _ }

  moment = Clock.now()

  // If this is refused, the question that's asked next has to know the time too.
  @now = moment
  before = save(it => restore_at(edit it, moment, backup, announced))
  finish_replacing(before, false)
}

fn finish_replacing(before: Bank, is_example: Bool) {
  had_tour = tour.is_shown
  tour.set_shown(is_example)
  offer_undo("The bank was replaced.", before, @bank, ends_tour: not had_tour)
}

action offer_undo(notice: Text, before: Bank, after: Bank, ends_tour: Bool = false) {
  restart if running

  (text, kind) = if @has_save_failed {
    ("That change couldn't be saved, and will go when this tab is closed.", toasts.Kind.error)
  } else {
    (notice, toasts.Kind.success)
  }

  if not await toasts.show_with_button(text, "Undo", kind: kind) { return }
  moment = Clock.now()
  is_undone = save(it => undo_at(edit it, moment, before, after)) catch _ { false }
  if is_undone and ends_tour { tour.end() }
  if not is_undone {
    toasts.show("That can't be undone, because the bank has changed since.", kind: :warning)
  }
}
