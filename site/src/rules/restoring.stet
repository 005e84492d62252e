// Compares the bank with a backup, so that restoring it loses nothing that staff weren't told of.
import ./bank { Bank }
import ./catalog { Catalog, Entry }
import ./directory { is_same_name, name_key }
import ./question { Question }
import ./refusal { Refusal }
import ./session { Session }

part restoring_specs

// A question, with the names of its family in the bank and in the backup.
pub data Move { question: Question, from: Text, to: Text }

// All that staff are told before a restore. The sessions come latest first.
pub data Setbacks {
  lost: List<Session> = [],
  reworded: List<Session> = [],  // Held, and in the backup with another wording.
  revived: List<Question> = [],  // Retired, and in use in the backup.
  moved: List<Move> = [],
}

pub fn Setbacks.includes(self, other: Setbacks) -> Bool {
  other.lost.all(it => @lost.has(it))
    and other.reworded.all(it => @reworded.has(it))
    and other.revived.all(it => @revived.has(it))
    and other.moved.all(it => @moved.has(it))
}

pub fn setbacks(bank: Bank, now: Moment, backup: Bank) -> Setbacks {
  Setbacks {
    lost: lost_sessions(bank, backup),
    reworded: reworded_sessions(bank, now, backup),
    revived: revived_questions(bank.catalog, backup.catalog),
    moved: moved_questions(bank.catalog, backup.catalog),
  }
}

// Puts the backup in the bank's place, and returns the bank as it was. Another tab or the clock may
// have added to the setbacks since staff were told of them, and then it's refused.
pub fn restore_at(edit bank: Bank, now: Moment, backup: Bank, announced: Setbacks) -> Bank {
  claim succeeds == announced.includes(setbacks(old bank, now, backup))
  claim if fails { identical(bank, old bank) }
  claim if succeeds {
    (every session in old bank.schedule.sessions {
      not is_lost(session, old bank, backup) or announced.lost.has(session)
    })
      and keeps_asked_wordings(old bank, backup, now, announced.reworded)
      and keeps_retirements(old bank.catalog, bank.catalog, announced.revived)
      and keeps_families(old bank.catalog, bank.catalog, announced.moved)
  }

  found = setbacks(bank, now, backup)
  prove every session in bank.schedule.sessions {
    not is_lost(session, bank, backup) or found.lost.has(session)
  }

  if not announced.includes(found) { fail Refusal.changed_elsewhere }
  was = replace(edit bank, copy backup)
  bank.catch_up(now)
  was
}

// Returns the sessions that restoring the backup would lose, latest first.
fn lost_sessions(bank: Bank, backup: Bank) -> List<Session> {
  claim every session: Session {
    result.has(session) == (bank.schedule.sessions.has(session) and is_lost(session, bank, backup))
  }

  kept = fingerprints(backup)
  prove every session in bank.schedule.sessions {
    every other in backup.schedule.sessions {
      (fingerprint(other, backup) == fingerprint(session, bank))
        == are_the_same(session, bank, other, backup)
    }
  }

  bank.schedule.latest_first(
    session => session.counts() and not kept.has(fingerprint(session, bank))
  )
}

fn reworded_sessions(bank: Bank, now: Moment, backup: Bank) -> List<Session> {
  claim keeps_asked_wordings(bank, backup, now, result)
  claim every session in result {
    bank.schedule.sessions.has(session)
      and (session.status == :held or (session.status == :booked and session.starts <= now))
      and has_other_wording(session, bank, backup)
  }

  bank.schedule.latest_first(session => {
    (session.status == :held or session.is_due(now)) and is_reworded(session, bank, backup)
  })
}

fn is_reworded(session: Session, bank: Bank, backup: Bank) -> Bool {
  claim if result {
    has_other_wording(session, bank, backup)
  } else {
    not session.counts() or is_lost(session, bank, backup) or has_as_asked(session, bank, backup)
  }

  copies = copies_of(session, bank, backup)
  wordings = sorted_wordings(session)
  prove if copies.first() is some(kept) and sorted_wordings(kept) == wordings {
    every asked in session.questions {
      wordings.has((asked.title, asked.wording))
        and any it in kept.questions { it.title == asked.title and it.wording == asked.wording }
    }
  }

  copies.any(it => sorted_wordings(it) != wordings)
}

fn revived_questions(catalog: Catalog, backup: Catalog) -> List<Question> {
  claim keeps_retirements(catalog, backup, result)
  claim every question in result {
    catalog.entries.get(question.id)?.retirement is not none and any _, it in backup.entries {
      it.question.title == question.title and it.retirement is none
    }
  }

  catalog.entries.values()
    .filter(entry => {
      not entry.is_active() and namesakes(entry.question, backup).any(it => it.is_active())
    })
    .map(entry => entry.question)
}

fn moved_questions(catalog: Catalog, backup: Catalog) -> List<Move> {
  claim keeps_families(catalog, backup, result)
  claim every move in result {
    move.from == catalog.family_name(move.question.family)
      and not is_same_name(move.from, move.to)
      and any _, it in backup.entries {
        it.question.title == move.question.title
          and backup.family_name(it.question.family) == move.to
      }
  }

  catalog.entries.values().filter_map(entry => {
    from = catalog.family_name(entry.question.family)
    names = namesakes(entry.question, backup).map(it => backup.family_name(it.question.family))
    Move {
      question: entry.question,
      from,
      to: try names.first_where(it => not is_same_name(it, from)),
    }
  })
}

// Returns the backup's questions that have this one's title. If one has its id too, then that's
// the very question, and the others only share its title.
fn namesakes(question: Question, backup: Catalog) -> List<Entry> {
  claim every entry in result {
    entry.question.title == question.title and backup.entries.get(entry.question.id) == entry
  }

  claim result.is_empty() == every _, it in backup.entries { it.question.title != question.title }

  if backup.entries.get(question.id) is some(entry) and entry.question.title == question.title {
    return [entry]
  }

  backup.entries.filter((_, it) => it.question.title == question.title).values()
}

// Does the same for a session.
fn copies_of(session: Session, bank: Bank, backup: Bank) -> List<Session> {
  claim every other in result {
    backup.schedule.sessions.has(other)
      and other.counts()
      and are_the_same(session, bank, other, backup)
  }

  claim if session.counts() { result.is_empty() == is_lost(session, bank, backup) }

  if backup.schedule.get(session.id) is some(other) and is_copy(session, bank, other, backup) {
    return [other]
  }

  backup.schedule.sessions.filter(other => is_copy(session, bank, other, backup))
}

// The names come last, since they're much the slowest to compare.
fn is_copy(session: Session, bank: Bank, other: Session, backup: Bank) -> Bool {
  claim result == (other.counts() and are_the_same(session, bank, other, backup))

  other.starts == session.starts
    and other.counts()
    and sorted_titles(other) == sorted_titles(session)
    and fingerprint(other, backup) == fingerprint(session, bank)
}

data Fingerprint { name: Text, starts: Moment, titles: List<Text> }

fn fingerprint(session: Session, bank: Bank) -> Fingerprint {
  name = name_key(bank.directory.candidate_name(session.brief.candidate))
  Fingerprint { name, starts: session.starts, titles: sorted_titles(session) }
}

fn fingerprints(bank: Bank) -> Set<Fingerprint> {
  claim every print: Fingerprint {
    result.has(print)
      == any it in bank.schedule.sessions { it.counts() and fingerprint(it, bank) == print }
  }

  Set.of(bank.schedule.sessions.filter(it => it.counts()).map(it => fingerprint(it, bank)))
}

fn sorted_titles(session: Session) -> List<Text> { session.questions.map(it => it.title).sorted() }

fn sorted_wordings(session: Session) -> List<(Text, Text)> {
  claim every title: Text, wording: Text {
    result.has((title, wording))
      == any it in session.questions { it.title == title and it.wording == wording }
  }

  session.questions.map(it => (it.title, it.wording)).sorted()
}
