// The bank as it's saved in this browser.
import storage
import widgets/toasts
import ./example/example
import ./rules/backups { restore_at }
import ./rules/bank { Bank, call_off_at, change_at, undo_at }
import ./rules/ids { SessionId }
import ./rules/refusal { Refusal }
import ./rules/reports { Picks, Rebooking, Report, save_report_at }
import ./rules/session { Session, Status }
import ./dates

live saved = storage.slot("bank", Bank(), area: :unsent, shows_notice: false)
live tour = storage.slot("tour", false)

pub var now = Clock.now()
pub live bank = @saved.value
pub live shows_tour = @tour.value
pub live is_unreadable = @saved.is_unreadable
pub live has_save_failed = @saved.has_failed

task start_with_example {
  if @saved.found is none and not @saved.is_unreadable {
    @saved.set(first_bank(true))
    @tour.set(true)
  }
}

// Sessions start on the minute, so that's when to look for any that have.
task keep_time {
  loop {
    moment = Clock.now()
    catch_up(moment)
    await sleep(1m - Duration.from_ms(moment.ms().floor_mod(60_000)))
  }
}

fn catch_up(moment: Moment) {
  @now = moment
  if @bank.schedule.sessions.any(session => session.is_due(moment)) {
    @saved.change(it => it.catch_up(moment))
  }
}

pub fn first_bank(is_example: Bool) -> Bank {
  if is_example { example.build(dates.midnight_before(Clock.now())) } else { Bank() }
}

// Returns the text of a bank that can't be read. At the next save, the slot moves it to another
// key.
pub fn unread_text() -> Text? {
  Storage.get(:unsent, if @is_unreadable { "bank" } else { "bank.unread" })
}

// Removes an unreadable bank by its text, since another tab may have saved a good one meanwhile.
pub fn discard_unread(text: Str) {
  if Storage.get(:unsent, "bank.unread") == text { _ = Storage.set(:unsent, "bank.unread", none) }

  // The slot sets aside what it can't read as it saves, so that has to go first.
  if Storage.get(:unsent, "bank") == text {
    shown = copy @bank
    _ = Storage.set(:unsent, "bank", none)
    @saved.set(shown)
  }

  // There may now be room for a change that couldn't be saved.
  if @has_save_failed {
    @saved.change(_ => {})
  }
}

pub fn end_tour() { @tour.set(false) }

pub fn start_again(is_example: Bool) {
  before = copy @bank
  @saved.set(first_bank(is_example))
  finish_replacing(before, is_example)
}

// `announced` has the sessions that staff were told would be lost.
pub fn restore(backup: Bank, announced: [Session]) {
  claim if succeeds { restore_at(announced: announced) returned _ }

  moment = Clock.now()
  before = @saved.change(it => restore_at(edit it, moment, backup, announced))
  finish_replacing(before, false)
}

fn finish_replacing(before: Bank, is_example: Bool) {
  had_tour = @shows_tour
  @tour.set(is_example)
  offer_undo("The bank was replaced.", before, @bank, ends_tour: not had_tour)
}

// Makes a change to the newest saved bank, and then shows `notice` with an Undo.
pub fn change<R: Owned + Copy>(
  notice: Str,
  make_change: pure fn(edit Bank, Moment) -> R fails Refusal,
) -> R fails Refusal {
  claim if succeeds { change_at returned _ }

  moment = Clock.now()
  (before, outcome) = @saved.change(it => change_at(edit it, moment, make_change))
  offer_undo(notice, before, @bank)
  outcome
}

pub fn call_off(id: SessionId, seen: Status) {
  claim if succeeds { call_off_at returned _ }

  moment = Clock.now()
  before = @saved.change(it => call_off_at(edit it, moment, id, seen))
  offer_undo("The session is called off.", before, @bank)
}

// `shown` has the changes to bookings that staff were shown.
pub fn save_report(report: Report, picks: Picks, shown: [Rebooking]) -> SessionId {
  claim if succeeds { save_report_at(shown: shown) returned _ }

  moment = Clock.now()

  // If this is refused, the preview that's shown next has to know the time too.
  catch_up(moment)
  (before, id) = @saved.change(it => save_report_at(edit it, moment, report, picks, shown))
  done = if report.subject is :record(..) { "recorded" } else { "corrected" }
  offer_undo("The session was {done}.", before, @bank)
  id
}

action offer_undo(notice: Text, before: Bank, after: Bank, ends_tour: Bool = false) {
  restart if running

  (text, kind) = if @saved.has_failed {
    ("That change couldn't be saved, and will go when this tab is closed.", toasts.Kind.error)
  } else {
    (notice, toasts.Kind.success)
  }

  if not await toasts.show_with_button(text, "Undo", kind: kind) { return }
  moment = Clock.now()
  is_undone = @saved.change(it => undo_at(edit it, moment, before, after))
  if is_undone and ends_tour { end_tour() }
  if not is_undone {
    toasts.show("That can't be undone, because the bank has changed since.", kind: :warning)
  }
}
