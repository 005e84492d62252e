// The bank as it's saved in this browser.
import storage
import widgets/toasts
import ./example/example
import ./rules/bank { Bank, call_off_at, change_at, undo_at }
import ./rules/ids { SessionId }
import ./rules/refusal { Refusal }
import ./rules/reports { Picks, Rebooking, Report, save_report_at }
import ./rules/restoring { Setbacks, restore_at }
import ./rules/session { Status }
import ./dates

live saved = storage.slot("bank", Bank(), area: :unsent, shows_notice: false)
live tour = storage.slot("tour", false)
live other_tabs = storage.watch("bank", on.outside_change: notice_other_saves())

// What the browser held when a save last failed.
var text_at_failure: Text? = none

// While a change is unsaved, the slot doesn't follow other tabs. So once one of them has saved,
// this tab's bank can't be trusted again until it's reloaded.
pub var is_out_of_date = false

pub var now = Clock.now()
pub live bank = @saved.value
pub live shows_tour = @tour.value
pub live is_unreadable = @saved.is_unreadable
pub live has_save_failed = @saved.has_failed

task start_with_example {
  if @saved.found is none and not @saved.is_unreadable {
    @saved.set(first_bank(true))
    finish_saving()
    @tour.set(true)
  }
}

// Sessions start on the minute, so that's when to look for any that have.
task keep_time {
  loop {
    moment = Clock.now()
    catch_up(moment)
    await sleep(1m - Duration.from_ms(moment.ms().floor_mod(60_000)))
  }
}

fn catch_up(moment: Moment) {
  @now = moment
  if @bank.schedule.sessions.any(session => session.is_due(moment)) {
    // A tab that's out of date keeps its bank as it is.
    save(it => it.catch_up(moment)) catch _ {}
  }
}

// Makes a change to the newest saved bank, and returns the change's result.
fn save<R: Owned>(make_change: pure fn(edit Bank) -> R fails Refusal) -> R fails Refusal {
  check_up_to_date()
  outcome = @saved.change(make_change)
  if @is_unreadable and not @has_save_failed { save_over_unreadable() }
  finish_saving()
  outcome
}

// The slot doesn't write the value that it already has, even over text that it can't read. So it's
// first given a copy that differs unnoticeably, and that makes it set the text aside.
fn save_over_unreadable() {
  shown = copy @bank
  @saved.change(it => it.skip_an_id())
  @saved.set(shown)
}

fn finish_saving() {
  @text_at_failure = if @has_save_failed { Storage.get(:unsent, "bank") } else { none }
}

fn notice_other_saves() {
  if @has_save_failed and Storage.get(:unsent, "bank") != @text_at_failure {
    @is_out_of_date = true
  }
}

// A tab that was frozen may not have heard of a save, so this looks for itself.
fn check_up_to_date() {
  notice_other_saves()
  if @is_out_of_date { fail Refusal.out_of_date }
}

pub fn first_bank(is_example: Bool) -> Bank {
  if is_example { example.build(dates.midnight_before(Clock.now())) } else { Bank() }
}

// Returns the text of a bank that can't be read. At the next save, the slot moves it to another
// key.
pub fn unread_text() -> Text? {
  Storage.get(:unsent, if @is_unreadable { "bank" } else { "bank.unread" })
}

// Removes an unreadable bank by its text, since another tab may have saved a good one meanwhile.
pub fn discard_unread(text: Str) {
  check_up_to_date()
  if Storage.get(:unsent, "bank.unread") == text { _ = Storage.set(:unsent, "bank.unread", none) }

  // The slot sets aside what it can't read as it saves, so that has to go first.
  if Storage.get(:unsent, "bank") == text {
    shown = copy @bank
    _ = Storage.set(:unsent, "bank", none)
    @saved.set(shown)
    finish_saving()
  }

  // There may now be room for a change that couldn't be saved.
  if @has_save_failed {
    save(_ => {})
  }
}

pub fn end_tour() { @tour.set(false) }

pub fn start_again(is_example: Bool) {
  fresh = first_bank(is_example)
  before = save(it => replace(edit it, copy fresh))
  finish_replacing(before, is_example)
}

// `announced` has what staff were told would be lost or taken back.
pub fn restore(backup: Bank, announced: Setbacks) {
  claim if succeeds { restore_at(announced: announced) returned _ }

  moment = Clock.now()

  // If this is refused, the question that's asked next has to know the time too.
  @now = moment
  before = save(it => restore_at(edit it, moment, backup, announced))
  finish_replacing(before, false)
}

fn finish_replacing(before: Bank, is_example: Bool) {
  had_tour = @shows_tour
  @tour.set(is_example)
  offer_undo("The bank was replaced.", before, @bank, ends_tour: not had_tour)
}

// Saves a change, and then shows `notice` with an Undo.
pub fn change<R: Owned + Copy>(
  notice: Str,
  make_change: pure fn(edit Bank, Moment) -> R fails Refusal,
) -> R fails Refusal {
  claim if succeeds { change_at returned _ }

  moment = Clock.now()
  (before, outcome) = save(it => change_at(edit it, moment, make_change))
  offer_undo(notice, before, @bank)
  outcome
}

pub fn call_off(id: SessionId, seen: Status) {
  claim if succeeds { call_off_at returned _ }

  moment = Clock.now()
  before = save(it => call_off_at(edit it, moment, id, seen))
  offer_undo("The session is called off.", before, @bank)
}

// `shown` has the changes to bookings that staff were shown.
pub fn save_report(report: Report, picks: Picks, shown: [Rebooking]) -> SessionId {
  claim if succeeds { save_report_at(shown: shown) returned _ }

  moment = Clock.now()

  // If this is refused, the preview that's shown next has to know the time too.
  catch_up(moment)
  (before, id) = save(it => save_report_at(edit it, moment, report, picks, shown))
  done = if report.subject is :record(..) { "recorded" } else { "corrected" }
  offer_undo("The session was {done}.", before, @bank)
  id
}

action offer_undo(notice: Text, before: Bank, after: Bank, ends_tour: Bool = false) {
  restart if running

  (text, kind) = if @saved.has_failed {
    ("That change couldn't be saved, and will go when this tab is closed.", toasts.Kind.error)
  } else {
    (notice, toasts.Kind.success)
  }

  if not await toasts.show_with_button(text, "Undo", kind: kind) { return }
  moment = Clock.now()
  is_undone = save(it => undo_at(edit it, moment, before, after)) catch _ { false }
  if is_undone and ends_tour { end_tour() }
  if not is_undone {
    toasts.show("That can't be undone, because the bank has changed since.", kind: :warning)
  }
}
