// What the claims on a restore mean. These say it slowly and plainly, apart from the code.
part of restoring

spec fn is_lost(session: Session, bank: Bank, backup: Bank) -> Bool {
  session.status is :held | :booked and every other in backup.schedule.sessions {
    other.status is :canceled | :missed or not are_the_same(session, bank, other, backup)
  }
}

// Ids mean nothing in another bank, so a session is known by its candidate, its time and the
// questions that it asked or is booked for.
spec fn are_the_same(session: Session, bank: Bank, other: Session, backup: Bank) -> Bool {
  is_same_name(
    bank.directory.candidate_name(session.brief.candidate),
    backup.directory.candidate_name(other.brief.candidate),
  )
    and session.starts == other.starts
    and sorted_titles(session) == sorted_titles(other)
}

// Each held or booked session is under its fingerprint, and nothing else is there.
spec fn are_groups_of(sessions: [Session], bank: Bank, groups: Groups) -> Bool {
  (every it in sessions {
    not it.counts() or (fingerprint(it, bank) returns _ and groups.has(fingerprint(it, bank)))
  })
    and every print, group in groups {
      not group.is_empty() and every it in group {
        sessions.has(it) and it.counts() and fingerprint(it, bank) == print
      }
    }
}

// Its copies are the same session in the backup, and it has none just if it would be lost.
spec fn is_match(found: Match, bank: Bank, backup: Bank) -> Bool {
  bank.schedule.sessions.has(found.session)
    and found.session.status is :held | :booked
    and found.copies.is_empty() == is_lost(found.session, bank, backup)
    and every other in found.copies {
      backup.schedule.sessions.has(other)
        and other.status is :held | :booked
        and are_the_same(found.session, bank, other, backup)
    }
}

spec fn are_matches(matches: [Match], bank: Bank, backup: Bank) -> Bool {
  (every found in matches { is_match(found, bank, backup) })
    and every session in bank.schedule.sessions {
      session.status is :canceled | :missed or any found in matches { found.session == session }
    }
}

// If the backup has a session that has been held, it has it as it was asked, word for word.
spec fn keeps_asked_wordings(before: Bank, backup: Bank, now: Moment, told: [Session]) -> Bool {
  every was in before.schedule.sessions {
    is_held = was.status == :held or (was.status == :booked and was.starts <= now)
    not is_held
      or told.has(was)
      or is_lost(was, before, backup)
      or has_as_asked(was, before, backup)
  }
}

spec fn has_as_asked(session: Session, bank: Bank, backup: Bank) -> Bool {
  any kept in backup.schedule.sessions {
    kept.status is :held | :booked
      and are_the_same(session, bank, kept, backup)
      and has_wordings_of(session, kept)
  }
}

spec fn has_wordings_of(session: Session, kept: Session) -> Bool {
  every asked in session.questions {
    any it in kept.questions { it.title == asked.title and it.wording == asked.wording }
  }
}

spec fn has_other_wording(session: Session, bank: Bank, backup: Bank) -> Bool {
  any other in backup.schedule.sessions {
    are_the_same(session, bank, other, backup)
      and sorted_wordings(other) != sorted_wordings(session)
  }
}

// If a retired question's title is still there, so is a retired question of that title.
spec fn keeps_retirements(before: Catalog, after: Catalog, told: [Question]) -> Bool {
  every _, was in before.entries {
    was.retirement is none
      or told.has(was.question)
      or (every _, it in after.entries { it.question.title != was.question.title })
      or any _, it in after.entries {
        it.question.title == was.question.title and it.retirement is not none
      }
  }
}

// If a question's title is still there, it's still in a family of the same name.
spec fn keeps_families(before: Catalog, after: Catalog, told: [Move]) -> Bool {
  every _, was in before.entries {
    name = before.family_name(was.question.family)
    told.any(it => it.question == was.question)
      or (every _, it in after.entries { it.question.title != was.question.title })
      or any _, it in after.entries {
        it.question.title == was.question.title
          and is_same_name(after.family_name(it.question.family), name)
      }
  }
}

// Two sessions have one fingerprint just if they're the same, so a lookup misses no copy.
proof fn group_has_the_copies(
  session: Session,
  bank: Bank,
  backup: Bank,
  groups: Groups,
  print: Fingerprint,
) {
  require bank.schedule.sessions.has(session) and session.counts()
  require are_groups_of(backup.schedule.sessions, backup, groups)
  require fingerprint(session, bank) returns _ and fingerprint(session, bank) == print
  claim is_match(Match { session, copies: groups.get(print) else [] }, bank, backup)

  if groups.get(print) is some(alike) {
    prove every other in alike {
      backup.schedule.sessions.has(other) and other.counts() and fingerprint(other, backup) == print
    }

    prove every other in alike { are_the_same(session, bank, other, backup) }
    prove alike.has(alike[0]) and not is_lost(session, bank, backup)
  }
}
