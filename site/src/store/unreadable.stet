// A saved bank that can't be read is kept until staff discard it.
part of store

// The slot moves such a bank's text here at the next save. It chooses this key itself.
pub const set_aside_key = "{bank_key}.unread"

pub live is_unreadable = @saved.is_unreadable

// Returns the text of a bank that can't be read, wherever it is.
pub fn unreadable_text() -> Text? {
  Storage.get(:unsent, if @is_unreadable { bank_key } else { set_aside_key })
}

// Removes an unreadable bank by its text, since another tab may have saved a good one meanwhile.
pub fn discard_unreadable(text: Str) {
  check_up_to_date()
  if Storage.get(:unsent, set_aside_key) == text { _ = Storage.set(:unsent, set_aside_key, none) }

  // The slot sets aside what it can't read as it saves, so that has to go first.
  if Storage.get(:unsent, bank_key) == text {
    shown = copy @bank
    _ = Storage.set(:unsent, bank_key, none)
    @saved.set(shown)
    note_if_save_failed()
  }

  // There may now be room for a change that couldn't be saved.
  if @has_save_failed {
    save(_ => {})
  }
}

// The slot doesn't write the value that it already has, even over text that it can't read. So it's
// first given a copy that differs unnoticeably, and that makes it set the text aside.
fn save_over_unreadable() {
  shown = copy @bank
  @saved.change(it => it.skip_an_id())
  @saved.set(shown)
}
