import ../rules/catalog { Entry }
import ../rules/ids { SkillId }
import ../rules/question { Band, Difficulty, band_of }
import ../rules/session { Session }
import ../store

pub view BandBadge(band: Band) { <span class="badge band-{band.name}">{band.label}</span> }

pub table Standing | label: Str          | tone: Literal {
  has_gap          | "Needs a question"  | "badge danger"
  booked           | "Booked"            | "badge primary"
  held             | "Held"              | "badge"
  canceled         | "Canceled"          | "badge muted"
  missed           | "Didn't take place" | "badge muted"
}

pub fn standing_of(session: Session) -> Standing {
  match session.status {
    :booked => if session.gaps().is_empty() { :booked } else { :has_gap }
    :held => :held
    :canceled => :canceled
    :missed => :missed
  }
}

pub view StandingBadge(standing: Standing) { <span class={standing.tone}>{standing.label}</span> }

pub view DifficultyBadge(difficulty: Difficulty) {
  live band = band_of(difficulty)

  <span class="badge band-{@band.name}">"{@band.label} {difficulty}"</span>
}

pub view SkillBadges(skills: [SkillId]) {
  for skill in skills {
    <span class="badge">{store.bank.directory.skill_name(skill)}</span>
  }
}

pub table Readiness | label: Str       | tone: Literal {
  ready             | "Ready"          | "status success"
  untrained         | "Nobody trained" | "status warning"
  retired           | "Retired"        | "status danger"
}

pub fn readiness_of(entry: Entry) -> Readiness {
  if not entry.is_active() {
    :retired
  } else if entry.trained.is_empty() {
    :untrained
  } else {
    :ready
  }
}

pub view ReadinessBadge(readiness: Readiness) {
  <span class={readiness.tone}>{readiness.label}</span>
}
