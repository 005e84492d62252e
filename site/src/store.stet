// The bank as it's saved in this browser.
import storage
import widgets/toasts
import ./example/example
import ./rules/bank { Bank, call_off_at, change_at, undo_at }
import ./rules/ids { SessionId }
import ./rules/refusal { Refusal }
import ./rules/reports { Picks, Rebooking, Report, save_report_at }
import ./rules/restoring { Setbacks, restore_at }
import ./rules/session { Status }
import ./dates
import ./tour

part store/changes, store/out_of_date, store/unreadable

const bank_key = "bank"

live saved = storage.slot(bank_key, Bank(), area: :unsent, shows_notice: false)

pub var now = Clock.now()
pub live bank = @saved.value
pub live has_save_failed = @saved.has_failed

pub fn first_bank(is_example: Bool) -> Bank {
  if is_example { example.build(dates.midnight_before(Clock.now())) } else { Bank() }
}

task start_with_example {
  if @saved.found is none and not @is_unreadable {
    @saved.set(first_bank(true))
    note_if_save_failed()
    tour.set_shown(true)
  }
}

// Sessions start on the minute, so that's when to look for any that have.
task keep_time {
  loop {
    moment = Clock.now()
    catch_up(moment)
    await sleep(1m - Duration.from_ms(moment.ms().floor_mod(60_000)))
  }
}

fn catch_up(moment: Moment) {
  @now = moment
  if @bank.schedule.sessions.any(session => session.is_due(moment)) {
    // A tab that's out of date keeps its bank as it is.
    save(it => it.catch_up(moment)) catch _ {}
  }
}

// Makes a change to the newest saved bank, and returns the change's result.
fn save<R: Owned>(make_change: pure fn(edit Bank) -> R fails Refusal) -> R fails Refusal {
  check_up_to_date()
  outcome = @saved.change(make_change)
  if @is_unreadable and not @has_save_failed { save_over_unreadable() }
  note_if_save_failed()
  outcome
}
