import locale
import ../layout { Layout }
import ../parts/badges { BandBadge, StandingBadge, standing_of }
import ../parts/notices { NotFound, show_refusal }
import ../parts/question_set { QuestionCard, QuestionSet }
import ../parts/session_actions { SessionActions }
import ../parts/set_editor { SetEditor }
import ../parts/wording_diff { WordingDiff }
import ../rules/ids { QuestionId, SessionId }
import ../rules/question { Question }
import ../rules/session { Session }
import ../store
import ../words

view SessionScreen(id: Int) at "/sessions/{id}" in Layout {
  if store.bank.schedule.get(SessionId(id)) is some(session) {
    <SessionDetail key={id} session={session}/>
  } else {
    <NotFound what="session"/>
  }
}

view SessionDetail(session: Session) {
  <title>"Session with {words.candidate_of(session)} · Unseen"</title>
  <header>
    <hgroup>
      <h1>
        "Session with "
        <a href="/candidates/{Int(session.brief.candidate)}">{words.candidate_of(session)}</a>
      </h1>
      <p class="row">
        <span>
          "{locale.date_time(session.starts, :full)}, led by {words.interviewer_of(session)}"
        </span>
        <BandBadge band={session.brief.band}/>
        <StandingBadge standing={standing_of(session)}/>
      </p>
    </hgroup>
    <SessionActions session={session}/>
  </header>

  // Once it's been corrected, a session's questions are no longer what was planned.
  if session.status == :missed and not session.corrections.is_empty() {
    <NotAsked questions={session.listed()}/>
  } else {
    <Questions session={session}/>
    <NotAsked questions={session.not_asked}/>
  }
  <Corrections session={session}/>
}

view Questions(session: Session) {
  fn set_questions(questions: [Question]) {
    changed = Session { ..session, questions }
    store.change(
      "The questions were changed.",
      (edit bank, now) => bank.amend(changed, now),
    ) catch refusal {
      show_refusal(refusal)
    }
  }

  <section class="stack asked">
    <h2>
      match session.status {
        :booked => "What to ask"
        :held => "What was asked"
        :canceled | :missed => "What was planned"
      }
    </h2>
    if session.status == :booked {
      <SetEditor
        brief={session.brief}
        questions={session.questions}
        on.change={set_questions(value)}
      />
    } else {
      <QuestionSet brief={session.brief} questions={session.questions}>
        view footer(question) { <ChangesSince asked={question}/> }
      </QuestionSet>
    }
  </section>
}

view NotAsked(questions: [Question]) {
  if questions.is_empty() { return }

  <section class="stack not-asked">
    <h2>"Not asked"</h2>
    for at, question in questions key at {
      <QuestionCard question={question}><ChangesSince asked={question}/></QuestionCard>
    }
  </section>
}

view Corrections(session: Session) {
  if session.corrections.is_empty() { return }

  <section class="corrections">
    <h2>"Corrections"</h2>
    <ul class="list">
      for at, correction in session.corrections key at {
        <li>
          <div>
            <b>{locale.date_time(correction.at)}</b>
            if correction.was_missed { <div>"It took place after all."</div> }
            <Change label="Marked as asked" ids={correction.now_asked} session={session}/>
            <Change label="Marked as not asked" ids={correction.now_not_asked} session={session}/>
            <Change label="Added" ids={correction.added} session={session}/>
            if not correction.note.is_empty() { <div class="muted">{correction.note}</div> }
          </div>
        </li>
      }
    </ul>
  </section>
}

view Change(label: Str, ids: [QuestionId], session: Session) {
  if not ids.is_empty() {
    <div>"{label}: {words.titles(session.listed().filter(it => ids.has(it.id)))}"</div>
  }
}

view ChangesSince(asked: Question) {
  entry = store.bank.catalog.entries.get(asked.id) else return

  if entry.question.wording != asked.wording {
    <details>
      <summary>"This has been reworded since"</summary>
      <WordingDiff before={asked.wording} after={entry.question.wording}/>
    </details>
  }
  if entry.retirement is some(retirement) {
    <small class="warning">{words.retired(retirement)}</small>
  }
}
