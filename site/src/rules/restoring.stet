// Compares the bank with a backup, so that restoring it loses nothing that staff weren't told of.
import ./bank { Bank }
import ./catalog { Catalog, Entry }
import ./directory { is_same_name, name_key }
import ./question { Question }
import ./refusal { Refusal }
import ./session { Session }

part restoring_specs

// A question, with the names of its family in the bank and in the backup.
pub data Move { question: Question, from: Text, to: Text }

// All that staff are told before a restore. The sessions come latest first.
pub data Setbacks {
  lost: List<Session> = [],
  reworded: List<Session> = [],  // Held, and in the backup with another wording.
  revived: List<Question> = [],  // Retired, and in use in the backup.
  moved: List<Move> = [],
}

pub fn Setbacks.includes(self, other: Setbacks) -> Bool {
  other.lost.all(it => @lost.has(it))
    and other.reworded.all(it => @reworded.has(it))
    and other.revived.all(it => @revived.has(it))
    and other.moved.all(it => @moved.has(it))
}

pub fn setbacks(bank: Bank, now: Moment, backup: Bank) -> Setbacks {
  Setbacks {
    ..lost_and_reworded(bank, now, backup),
    revived: revived_questions(bank.catalog, backup.catalog),
    moved: moved_questions(bank.catalog, backup.catalog),
  }
}

// Puts the backup in the bank's place, and returns the bank as it was. Another tab or the clock may
// have added to the setbacks since staff were told of them, and then it's refused.
pub fn restore_at(edit bank: Bank, now: Moment, backup: Bank, announced: Setbacks) -> Bank {
  claim succeeds == announced.includes(setbacks(old bank, now, backup))
  claim if fails { identical(bank, old bank) }
  claim if succeeds {
    (every session in old bank.schedule.sessions {
      not is_lost(session, old bank, backup) or announced.lost.has(session)
    })
      and keeps_asked_wordings(old bank, backup, now, announced.reworded)
      and keeps_retirements(old bank.catalog, bank.catalog, announced.revived)
      and keeps_families(old bank.catalog, bank.catalog, announced.moved)
  }

  found = setbacks(bank, now, backup)
  prove every session in bank.schedule.sessions {
    not is_lost(session, bank, backup) or found.lost.has(session)
  }

  if not announced.includes(found) { fail Refusal.changed_elsewhere }
  was = replace(edit bank, copy backup)
  bank.catch_up(now)
  was
}

fn lost_and_reworded(bank: Bank, now: Moment, backup: Bank) -> Setbacks {
  claim every session: Session {
    result.lost.has(session)
      == (bank.schedule.sessions.has(session) and is_lost(session, bank, backup))
  }

  claim keeps_asked_wordings(bank, backup, now, result.reworded)
  claim every session in result.reworded {
    bank.schedule.sessions.has(session)
      and (session.status == :held or (session.status == :booked and session.starts <= now))
      and has_other_wording(session, bank, backup)
  }

  matches = match_sessions(bank, backup)
  prove every found in matches {
    if found.is_reworded() {
      has_other_wording(found.session, bank, backup)
    } else if found.copies.first() is some(kept) {
      has_wordings_of(found.session, kept) and has_as_asked(found.session, bank, backup)
    } else {
      is_lost(found.session, bank, backup)
    }
  }

  lost = matches.filter(it => it.copies.is_empty())
  reworded = matches.filter(
    it => (it.session.status == :held or it.session.is_due(now)) and it.is_reworded()
  )
  Setbacks { lost: lost.map(it => it.session), reworded: reworded.map(it => it.session) }
}

fn Match.is_reworded(self) -> Bool {
  claim result == any it in @copies { sorted_wordings(it) != sorted_wordings(@session) }
  claim result or every kept in @copies { has_wordings_of(@session, kept) }

  wordings = sorted_wordings(@session)
  prove every asked in @session.questions { wordings.has((asked.title, asked.wording)) }
  @copies.any(it => sorted_wordings(it) != wordings)
}

fn revived_questions(catalog: Catalog, backup: Catalog) -> List<Question> {
  claim keeps_retirements(catalog, backup, result)
  claim every question in result {
    catalog.entries.get(question.id)?.retirement is not none and any _, it in backup.entries {
      it.question.title == question.title and it.retirement is none
    }
  }

  catalog.entries.values()
    .filter(entry => {
      not entry.is_active() and match_question(entry.question, backup).any(it => it.is_active())
    })
    .map(entry => entry.question)
}

fn moved_questions(catalog: Catalog, backup: Catalog) -> List<Move> {
  claim keeps_families(catalog, backup, result)
  claim every move in result {
    move.from == catalog.family_name(move.question.family)
      and not is_same_name(move.from, move.to)
      and any _, it in backup.entries {
        it.question.title == move.question.title
          and backup.family_name(it.question.family) == move.to
      }
  }

  catalog.entries.values().filter_map(entry => {
    from = catalog.family_name(entry.question.family)
    names = match_question(entry.question, backup).map(it => backup.family_name(it.question.family))
    Move {
      question: entry.question,
      from,
      to: try names.first_where(it => not is_same_name(it, from)),
    }
  })
}

// Returns the backup's questions that have this one's title. If one has its id too, then that's
// the very question, and the others only share its title.
fn match_question(question: Question, backup: Catalog) -> List<Entry> {
  claim every entry in result {
    entry.question.title == question.title and backup.entries.get(entry.question.id) == entry
  }

  claim result.is_empty() == every _, it in backup.entries { it.question.title != question.title }

  if backup.entries.get(question.id) is some(entry) and entry.question.title == question.title {
    return [entry]
  }

  backup.entries.filter((_, it) => it.question.title == question.title).values()
}

// A held or booked session, and the backup's held or booked sessions that have its fingerprint. If
// one has its id too, then that's the very session, and it's the only copy.
data Match { session: Session, copies: List<Session> }

// Returns a Match for each of the bank's held and booked sessions, latest first.
fn match_sessions(bank: Bank, backup: Bank) -> List<Match> {
  claim are_matches(result, bank, backup)

  groups = by_fingerprint(backup)
  bank.schedule.latest_first(it => it.counts()).map(it => match_session(it, bank, backup, groups))
}

fn match_session(session: Session, bank: Bank, backup: Bank, groups: Groups) -> Match {
  proved require bank.schedule.sessions.has(session) and session.counts()
  proved require are_groups_of(backup.schedule.sessions, backup, groups)
  claim result.session == session and is_match(result, bank, backup)

  print = fingerprint(session, bank)
  proof group_has_the_copies(session, bank, backup, groups, print)
  alike = groups.get(print) else return Match { session, copies: [] }
  same = alike.first_where(it => it.id == session.id) else return Match { session, copies: alike }
  Match { session, copies: [same] }
}

// What a session is known by in another bank, where its ids may mean something else.
data Fingerprint { name: Text, starts: Moment, titles: List<Text> }

fn fingerprint(session: Session, bank: Bank) -> Fingerprint {
  name = name_key(bank.directory.candidate_name(session.brief.candidate))
  Fingerprint { name, starts: session.starts, titles: sorted_titles(session) }
}

type Groups = Map<Fingerprint, List<Session>>

fn by_fingerprint(bank: Bank) -> Groups {
  claim are_groups_of(bank.schedule.sessions, bank, result)

  var groups = Groups()
  for at, session in bank.schedule.sessions {
    invariant are_groups_of(bank.schedule.sessions[..at], bank, groups)

    if session.counts() {
      groups.get_or_insert(fingerprint(session, bank), []).push(session)
    }
  }

  groups
}

fn sorted_titles(session: Session) -> List<Text> { session.questions.map(it => it.title).sorted() }

fn sorted_wordings(session: Session) -> List<(Text, Text)> {
  claim every title: Text, wording: Text {
    result.has((title, wording))
      == any it in session.questions { it.title == title and it.wording == wording }
  }

  session.questions.map(it => (it.title, it.wording)).sorted()
}
