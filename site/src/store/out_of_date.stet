// While a change is unsaved, the slot doesn't follow other tabs. So once one of them has saved,
// this tab's bank can't be trusted again until it's reloaded.
part of store

pub var is_out_of_date = false

// What the browser held when a save last failed.
var text_at_failure: Text? = none

live other_tabs = storage.watch(bank_key, on.outside_change: notice_other_saves())

// Has to follow every write to the slot, so that this tab's own save isn't taken for another's.
fn note_if_save_failed() {
  @text_at_failure = if @has_save_failed { Storage.get(:unsent, bank_key) } else { none }
}

fn notice_other_saves() {
  if @has_save_failed and Storage.get(:unsent, bank_key) != @text_at_failure {
    @is_out_of_date = true
  }
}

// A tab that was frozen may not have heard of a save, so this looks for itself.
fn check_up_to_date() {
  notice_other_saves()
  if @is_out_of_date { fail Refusal.out_of_date }
}
