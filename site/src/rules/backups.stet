// What it takes for a backup to replace the bank.
import json
import ./bank { Bank }
import ./directory { is_same_name, max_id, name_key }
import ./refusal { Refusal }
import ./session { Session }

pub fn read_backup(text: Str) -> Bank? {
  bank = try json.try_decode<Bank>(text)
  if has_sound_ids(bank) { bank } else { none }
}

// Whether the ids are as the page would have written them. This isn't a claim on Bank, because the
// page has accepted and saved backups that break it, and a saved bank has to open.
pub fn has_sound_ids(bank: Bank) -> Bool {
  (directory, catalog) = (bank.directory, bank.catalog)
  0 <= directory.last_id <= max_id
    and directory.skills.all((id, _) => Int(id) > 0)
    and directory.candidates.all((id, _) => Int(id) > 0)
    and directory.interviewers.all((id, _) => Int(id) > 0)
    and catalog.family_ids().all(id => Int(id) > 0)
    and catalog.entries.all((id, entry) => {
      Int(id) > 0 and are_distinct(entry.question.skills) and are_distinct(entry.trained)
    })
    and bank.schedule.sessions.all(session => {
      are_distinct(session.brief.skills)
        and are_distinct(session.listed().map(it => it.id))
        and session.listed().all(it => are_distinct(it.skills) and directory.has_skills(it.skills))
        and session.corrections.all(it => {
          changed = it.now_asked + it.now_not_asked + it.added
          are_distinct(changed) and changed.all(id => session.lists(id))
        })
    })
}

fn are_distinct<Id: Key + Copy + Owned>(ids: [Id]) -> Bool { Set.of(ids).size == ids.size }

pub spec fn is_lost(session: Session, bank: Bank, backup: Bank) -> Bool {
  session.status is :held | :booked and every other in backup.schedule.sessions {
    other.status is :canceled | :missed or not are_the_same(session, bank, other, backup)
  }
}

// Ids mean nothing in another bank, so a session is known by its candidate, its time and the
// questions that it asked or is booked for.
pub spec fn are_the_same(session: Session, bank: Bank, other: Session, backup: Bank) -> Bool {
  is_same_name(
    bank.directory.candidate_name(session.brief.candidate),
    backup.directory.candidate_name(other.brief.candidate),
  )
    and session.starts == other.starts
    and sorted_titles(session) == sorted_titles(other)
}

// Returns the sessions that restoring the backup would lose, latest first.
pub fn lost_sessions(bank: Bank, backup: Bank) -> List<Session> {
  claim every session: Session {
    result.has(session) == (bank.schedule.sessions.has(session) and is_lost(session, bank, backup))
  }

  kept = fingerprints(backup)
  prove every session in bank.schedule.sessions {
    every other in backup.schedule.sessions {
      (fingerprint(other, backup) == fingerprint(session, bank))
        == are_the_same(session, bank, other, backup)
    }
  }

  bank.schedule.latest_first(
    session => session.counts() and not kept.has(fingerprint(session, bank))
  )
}

// Puts the backup in the bank's place, and returns the bank as it was. Another tab may have saved a
// session since staff were told what they'd lose, and then it's refused.
pub fn restore_at(edit bank: Bank, now: Moment, backup: Bank, announced: [Session]) -> Bank {
  claim succeeds == every session in old bank.schedule.sessions {
    not is_lost(session, old bank, backup) or announced.has(session)
  }

  claim if fails { identical(bank, old bank) }
  claim if succeeds and announced.is_empty() {
    keeps_asked_wordings(old bank, backup, now)
      and keeps_retirements(old bank, bank)
      and keeps_families(old bank, bank)
  }

  lost = lost_sessions(bank, backup)
  for session in lost {
    prove lost.has(session)
    if not announced.has(session) { fail Refusal.changed_elsewhere }
  }

  was = replace(edit bank, copy backup)
  bank.catch_up(now)
  was
}

// If the backup has a session that has been held, it has it as it was asked, word for word.
spec fn keeps_asked_wordings(before: Bank, backup: Bank, now: Moment) -> Bool {
  every was in before.schedule.sessions {
    is_held = was.status == :held or (was.status == :booked and was.starts <= now)
    not is_held or is_lost(was, before, backup) or any kept in backup.schedule.sessions {
      kept.status is :held | :booked
        and are_the_same(was, before, kept, backup)
        and every asked in was.questions {
          any it in kept.questions { it.title == asked.title and it.wording == asked.wording }
        }
    }
  }
}

// If a retired question's title is still there, so is a retired question of that title.
spec fn keeps_retirements(before: Bank, after: Bank) -> Bool {
  every _, was in before.catalog.entries {
    was.retirement is none
      or (every _, it in after.catalog.entries { it.question.title != was.question.title })
      or any _, it in after.catalog.entries {
        it.question.title == was.question.title and it.retirement is not none
      }
  }
}

// If a question's title is still there, it's still in a family of the same name.
spec fn keeps_families(before: Bank, after: Bank) -> Bool {
  every _, was in before.catalog.entries {
    name = before.catalog.family_name(was.question.family)
    (every _, it in after.catalog.entries { it.question.title != was.question.title })
      or any _, it in after.catalog.entries {
        it.question.title == was.question.title
          and is_same_name(after.catalog.family_name(it.question.family), name)
      }
  }
}

data Fingerprint { name: Text, starts: Moment, titles: List<Text> }

fn fingerprint(session: Session, bank: Bank) -> Fingerprint {
  name = name_key(bank.directory.candidate_name(session.brief.candidate))
  Fingerprint { name, starts: session.starts, titles: sorted_titles(session) }
}

fn fingerprints(bank: Bank) -> Set<Fingerprint> {
  claim every print: Fingerprint {
    result.has(print)
      == any it in bank.schedule.sessions { it.counts() and fingerprint(it, bank) == print }
  }

  Set.of(bank.schedule.sessions.filter(it => it.counts()).map(it => fingerprint(it, bank)))
}

fn sorted_titles(session: Session) -> List<Text> { session.questions.map(it => it.title).sorted() }
