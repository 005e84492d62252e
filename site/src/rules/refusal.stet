// Why a change to the bank wasn't made.
pub type Refusal =
  | gone  // The record was removed, perhaps in another tab.
  | no_name
  | name_taken(Text)
  | same_person(Text)
  | no_family
  | no_title
  | no_wording
  | no_skills
  | family_changed
