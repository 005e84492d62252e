import locale
import ../dates
import ../rules/session { Session }
import ../words
import ./badges { BandBadge, StandingBadge, standing_of }

pub view SessionList(sessions: [Session], empty: Str) {
  if sessions.is_empty() { <p class="empty">{empty}</p> }
  <ul class="sessions">
    for session in sessions {
      <li>
        <div class="day" aria-hidden="true">
          <small>{locale.moment_date(session.starts, :short_month)}</small>
          <b>"{dates.day_of(session.starts).day}"</b>
        </div>
        <div class="about">
          <a href="/sessions/{Int(session.id)}">{words.candidate_of(session)}</a>
          <small class="when">
            "{locale.date_time(session.starts)} with {words.interviewer_of(session)}"
          </small>
          <small class="asks">{words.titles(session.questions)}</small>
        </div>
        <div class="row">
          standing = standing_of(session)
          if standing != :booked { <StandingBadge standing={standing}/> }
          <BandBadge band={session.brief.band}/>
        </div>
      </li>
    }
  </ul>
}
