// What it takes for a backup to replace the bank.
import json
import ./bank { Bank }
import ./catalog { Catalog, Entry }
import ./directory { is_same_name, max_id, name_key }
import ./question { Question }
import ./refusal { Refusal }
import ./session { Session }

pub fn read_backup(text: Str) -> Bank? {
  bank = try json.try_decode<Bank>(text)
  if has_sound_ids(bank) { bank } else { none }
}

// Whether the ids are as the page would have written them. This isn't a claim on Bank, because the
// page has accepted and saved backups that break it, and a saved bank has to open.
pub fn has_sound_ids(bank: Bank) -> Bool {
  (directory, catalog) = (bank.directory, bank.catalog)
  0 <= directory.last_id <= max_id
    and directory.skills.all((id, _) => Int(id) > 0)
    and directory.candidates.all((id, _) => Int(id) > 0)
    and directory.interviewers.all((id, _) => Int(id) > 0)
    and catalog.family_ids().all(id => Int(id) > 0)
    and catalog.entries.all((id, entry) => {
      Int(id) > 0 and are_distinct(entry.question.skills) and are_distinct(entry.trained)
    })
    and bank.schedule.sessions.all(session => {
      are_distinct(session.brief.skills)
        and are_distinct(session.listed().map(it => it.id))
        and session.listed().all(it => are_distinct(it.skills) and directory.has_skills(it.skills))
        and session.corrections.all(it => {
          changed = it.now_asked + it.now_not_asked + it.added
          are_distinct(changed) and changed.all(id => session.lists(id))
        })
    })
}

fn are_distinct<Id: Key + Copy + Owned>(ids: [Id]) -> Bool { Set.of(ids).size == ids.size }

pub spec fn is_lost(session: Session, bank: Bank, backup: Bank) -> Bool {
  session.status is :held | :booked and every other in backup.schedule.sessions {
    other.status is :canceled | :missed or not are_the_same(session, bank, other, backup)
  }
}

// Ids mean nothing in another bank, so a session is known by its candidate, its time and the
// questions that it asked or is booked for.
pub spec fn are_the_same(session: Session, bank: Bank, other: Session, backup: Bank) -> Bool {
  is_same_name(
    bank.directory.candidate_name(session.brief.candidate),
    backup.directory.candidate_name(other.brief.candidate),
  )
    and session.starts == other.starts
    and sorted_titles(session) == sorted_titles(other)
}

// Returns the sessions that restoring the backup would lose, latest first.
pub fn lost_sessions(bank: Bank, backup: Bank) -> List<Session> {
  claim every session: Session {
    result.has(session) == (bank.schedule.sessions.has(session) and is_lost(session, bank, backup))
  }

  kept = fingerprints(backup)
  prove every session in bank.schedule.sessions {
    every other in backup.schedule.sessions {
      (fingerprint(other, backup) == fingerprint(session, bank))
        == are_the_same(session, bank, other, backup)
    }
  }

  bank.schedule.latest_first(
    session => session.counts() and not kept.has(fingerprint(session, bank))
  )
}

// A question, with the names of its family in the bank and in the backup.
pub data Move { question: Question, from: Text, to: Text }

// All that staff are told before a restore. The sessions come latest first.
pub data Setbacks {
  lost: List<Session> = [],
  reworded: List<Session> = [],  // Held, and in the backup with another wording.
  revived: List<Question> = [],  // Retired, and in use in the backup.
  moved: List<Move> = [],
}

pub fn Setbacks.includes(self, other: Setbacks) -> Bool {
  other.lost.all(it => @lost.has(it))
    and other.reworded.all(it => @reworded.has(it))
    and other.revived.all(it => @revived.has(it))
    and other.moved.all(it => @moved.has(it))
}

pub fn setbacks(bank: Bank, now: Moment, backup: Bank) -> Setbacks {
  Setbacks {
    lost: lost_sessions(bank, backup),
    reworded: reworded_sessions(bank, now, backup),
    revived: revived_questions(bank.catalog, backup.catalog),
    moved: moved_questions(bank.catalog, backup.catalog),
  }
}

// Puts the backup in the bank's place, and returns the bank as it was. Another tab or the clock may
// have added to the setbacks since staff were told of them, and then it's refused.
pub fn restore_at(edit bank: Bank, now: Moment, backup: Bank, announced: Setbacks) -> Bank {
  claim succeeds == announced.includes(setbacks(old bank, now, backup))
  claim if fails { identical(bank, old bank) }
  claim if succeeds {
    (every session in old bank.schedule.sessions {
      not is_lost(session, old bank, backup) or announced.lost.has(session)
    })
      and keeps_asked_wordings(old bank, backup, now, announced.reworded)
      and keeps_retirements(old bank.catalog, bank.catalog, announced.revived)
      and keeps_families(old bank.catalog, bank.catalog, announced.moved)
  }

  found = setbacks(bank, now, backup)
  prove every session in bank.schedule.sessions {
    not is_lost(session, bank, backup) or found.lost.has(session)
  }

  if not announced.includes(found) { fail Refusal.changed_elsewhere }
  was = replace(edit bank, copy backup)
  bank.catch_up(now)
  was
}

// If the backup has a session that has been held, it has it as it was asked, word for word.
spec fn keeps_asked_wordings(before: Bank, backup: Bank, now: Moment, told: [Session]) -> Bool {
  every was in before.schedule.sessions {
    is_held = was.status == :held or (was.status == :booked and was.starts <= now)
    not is_held
      or told.has(was)
      or is_lost(was, before, backup)
      or has_as_asked(was, before, backup)
  }
}

spec fn has_as_asked(session: Session, bank: Bank, backup: Bank) -> Bool {
  any kept in backup.schedule.sessions {
    kept.status is :held | :booked
      and are_the_same(session, bank, kept, backup)
      and every asked in session.questions {
        any it in kept.questions { it.title == asked.title and it.wording == asked.wording }
      }
  }
}

// If a retired question's title is still there, so is a retired question of that title.
spec fn keeps_retirements(before: Catalog, after: Catalog, told: [Question]) -> Bool {
  every _, was in before.entries {
    was.retirement is none
      or told.has(was.question)
      or (every _, it in after.entries { it.question.title != was.question.title })
      or any _, it in after.entries {
        it.question.title == was.question.title and it.retirement is not none
      }
  }
}

// If a question's title is still there, it's still in a family of the same name.
spec fn keeps_families(before: Catalog, after: Catalog, told: [Move]) -> Bool {
  every _, was in before.entries {
    name = before.family_name(was.question.family)
    told.any(it => it.question == was.question)
      or (every _, it in after.entries { it.question.title != was.question.title })
      or any _, it in after.entries {
        it.question.title == was.question.title
          and is_same_name(after.family_name(it.question.family), name)
      }
  }
}

fn reworded_sessions(bank: Bank, now: Moment, backup: Bank) -> List<Session> {
  claim keeps_asked_wordings(bank, backup, now, result)
  claim every session in result {
    bank.schedule.sessions.has(session)
      and (session.status == :held or (session.status == :booked and session.starts <= now))
      and has_other_wording(session, bank, backup)
  }

  bank.schedule.latest_first(session => {
    (session.status == :held or session.is_due(now)) and is_reworded(session, bank, backup)
  })
}

fn is_reworded(session: Session, bank: Bank, backup: Bank) -> Bool {
  claim if result {
    has_other_wording(session, bank, backup)
  } else {
    not session.counts() or is_lost(session, bank, backup) or has_as_asked(session, bank, backup)
  }

  copies = copies_of(session, bank, backup)
  wordings = sorted_wordings(session)
  prove if copies.first() is some(kept) and sorted_wordings(kept) == wordings {
    every asked in session.questions {
      wordings.has((asked.title, asked.wording))
        and any it in kept.questions { it.title == asked.title and it.wording == asked.wording }
    }
  }

  copies.any(it => sorted_wordings(it) != wordings)
}

spec fn has_other_wording(session: Session, bank: Bank, backup: Bank) -> Bool {
  any other in backup.schedule.sessions {
    are_the_same(session, bank, other, backup)
      and sorted_wordings(other) != sorted_wordings(session)
  }
}

fn revived_questions(catalog: Catalog, backup: Catalog) -> List<Question> {
  claim keeps_retirements(catalog, backup, result)
  claim every question in result {
    catalog.entries.get(question.id)?.retirement is not none and any _, it in backup.entries {
      it.question.title == question.title and it.retirement is none
    }
  }

  catalog.entries.values()
    .filter(entry => {
      not entry.is_active() and namesakes(entry.question, backup).any(it => it.is_active())
    })
    .map(entry => entry.question)
}

fn moved_questions(catalog: Catalog, backup: Catalog) -> List<Move> {
  claim keeps_families(catalog, backup, result)
  claim every move in result {
    move.from == catalog.family_name(move.question.family)
      and not is_same_name(move.from, move.to)
      and any _, it in backup.entries {
        it.question.title == move.question.title
          and backup.family_name(it.question.family) == move.to
      }
  }

  catalog.entries.values().filter_map(entry => {
    from = catalog.family_name(entry.question.family)
    names = namesakes(entry.question, backup).map(it => backup.family_name(it.question.family))
    Move {
      question: entry.question,
      from,
      to: try names.first_where(it => not is_same_name(it, from)),
    }
  })
}

// Returns the backup's questions that have this one's title. If one has its id too, then that's
// the very question, and the others only share its title.
fn namesakes(question: Question, backup: Catalog) -> List<Entry> {
  claim every entry in result {
    entry.question.title == question.title and backup.entries.get(entry.question.id) == entry
  }

  claim result.is_empty() == every _, it in backup.entries { it.question.title != question.title }

  if backup.entries.get(question.id) is some(entry) and entry.question.title == question.title {
    return [entry]
  }

  backup.entries.filter((_, it) => it.question.title == question.title).values()
}

// Does the same for a session.
fn copies_of(session: Session, bank: Bank, backup: Bank) -> List<Session> {
  claim every other in result {
    backup.schedule.sessions.has(other)
      and other.counts()
      and are_the_same(session, bank, other, backup)
  }

  claim if session.counts() { result.is_empty() == is_lost(session, bank, backup) }

  if backup.schedule.get(session.id) is some(other) and is_copy(session, bank, other, backup) {
    return [other]
  }

  backup.schedule.sessions.filter(other => is_copy(session, bank, other, backup))
}

// The names come last, since they're much the slowest to compare.
fn is_copy(session: Session, bank: Bank, other: Session, backup: Bank) -> Bool {
  claim result == (other.counts() and are_the_same(session, bank, other, backup))

  other.starts == session.starts
    and other.counts()
    and sorted_titles(other) == sorted_titles(session)
    and fingerprint(other, backup) == fingerprint(session, bank)
}

data Fingerprint { name: Text, starts: Moment, titles: List<Text> }

fn fingerprint(session: Session, bank: Bank) -> Fingerprint {
  name = name_key(bank.directory.candidate_name(session.brief.candidate))
  Fingerprint { name, starts: session.starts, titles: sorted_titles(session) }
}

fn fingerprints(bank: Bank) -> Set<Fingerprint> {
  claim every print: Fingerprint {
    result.has(print)
      == any it in bank.schedule.sessions { it.counts() and fingerprint(it, bank) == print }
  }

  Set.of(bank.schedule.sessions.filter(it => it.counts()).map(it => fingerprint(it, bank)))
}

fn sorted_titles(session: Session) -> List<Text> { session.questions.map(it => it.title).sorted() }

fn sorted_wordings(session: Session) -> List<(Text, Text)> {
  claim every title: Text, wording: Text {
    result.has((title, wording))
      == any it in session.questions { it.title == title and it.wording == wording }
  }

  session.questions.map(it => (it.title, it.wording)).sorted()
}
