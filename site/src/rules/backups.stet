// Checks that a file is a backup, and one that the page could have written.
import json
import ./bank { Bank }
import ./directory { max_id }

pub fn read_backup(text: Str) -> Bank? {
  bank = try json.try_decode<Bank>(text)
  if has_sound_ids(bank) { bank } else { none }
}

// Whether the ids are as the page would have written them. This isn't a claim on Bank, because the
// page has accepted and saved backups that break it, and a saved bank has to open.
pub fn has_sound_ids(bank: Bank) -> Bool {
  (directory, catalog) = (bank.directory, bank.catalog)
  0 <= directory.last_id <= max_id
    and directory.skills.all((id, _) => Int(id) > 0)
    and directory.candidates.all((id, _) => Int(id) > 0)
    and directory.interviewers.all((id, _) => Int(id) > 0)
    and catalog.family_ids().all(id => Int(id) > 0)
    and catalog.entries.all((id, entry) => {
      Int(id) > 0 and are_distinct(entry.question.skills) and are_distinct(entry.trained)
    })
    and bank.schedule.sessions.all(session => {
      are_distinct(session.brief.skills)
        and are_distinct(session.listed().map(it => it.id))
        and session.listed().all(it => are_distinct(it.skills) and directory.has_skills(it.skills))
        and session.corrections.all(it => {
          changed = it.now_asked + it.now_not_asked + it.added
          are_distinct(changed) and changed.all(id => session.lists(id))
        })
    })
}

fn are_distinct<Id: Key + Copy + Owned>(ids: [Id]) -> Bool { Set.of(ids).size == ids.size }
