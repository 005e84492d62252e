import ./ids { SessionId }

// Why a change to the bank wasn't made.
pub type Refusal =
  | gone  // The record was removed, perhaps in another tab.
  | changed_elsewhere
  | out_of_date  // This tab has unsaved changes, and another has saved since.
  | in_use
  | out_of_ids
  | no_name
  | name_taken(Text)
  | same_person(Text)
  | look_alike  // A new candidate may be one who's already here, so staff have to be asked.
  | no_family
  | no_title
  | no_wording
  | no_skills
  | no_candidate
  | no_questions
  | not_picked(List<Text>)  // These were typed in a form, but not picked from their lists.
  | does_not_fit  // The questions are in another band, take too long, or share a family.
  | already_met(SessionId)  // That session has the same family, for the same candidate.
  | booked(SessionId)  // The change would spoil that upcoming session.
  | met_twice(SessionId, title: Text)  // After a move, that booked question wouldn't be new.
  | not_booked
  | not_past
  | nothing_asked
  | nothing_corrected
  | not_previewed  // Saving would change the bookings in a way that staff haven't been shown.
  | not_covered
  | not_askable
  | in_the_past
  | in_the_future

// A form saves all of its fields, so it would put back whatever has changed since it was opened.
pub fn check_unchanged<Record: Equal>(opened: Record, latest: Record?) {
  if latest is some(record) and record != opened { fail Refusal.changed_elsewhere }
}
