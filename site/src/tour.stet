// Whether the overview suggests what to try in the example bank.
import storage

live saved = storage.slot("tour", false)

pub live is_shown = @saved.value

// For the store, as it puts the example or another bank in place.
pub fn set_shown(is_wanted: Bool) { @saved.set(is_wanted) }

pub fn end() { set_shown(false) }
