import locale
import ../layout { Layout }
import ../parts/badges { BandBadge, StandingBadge, standing_of }
import ../parts/notices { NotFound, show_refusal }
import ../parts/question_set { QuestionSet }
import ../parts/session_actions { SessionActions }
import ../parts/set_editor { SetEditor }
import ../parts/wording_diff { WordingDiff }
import ../rules/ids { SessionId }
import ../rules/question { Question }
import ../rules/session { Session }
import ../store
import ../words

view SessionScreen(id: Int) at "/sessions/{id}" in Layout {
  if store.bank.schedule.get(SessionId(id)) is some(session) {
    <SessionDetail key={id} session={session}/>
  } else {
    <NotFound what="session"/>
  }
}

view SessionDetail(session: Session) {
  fn set_questions(questions: [Question]) {
    changed = Session { ..session, questions }
    store.change(
      "The questions were changed.",
      (edit bank, now) => bank.amend(changed, now),
    ) catch refusal {
      show_refusal(refusal)
    }
  }

  <title>"Session with {words.candidate_of(session)} · Unseen"</title>
  <header>
    <hgroup>
      <h1>
        "Session with "
        <a href="/candidates/{Int(session.brief.candidate)}">{words.candidate_of(session)}</a>
      </h1>
      <p class="row">
        <span>
          "{locale.date_time(session.starts, :full)}, led by {words.interviewer_of(session)}"
        </span>
        <BandBadge band={session.brief.band}/>
        <StandingBadge standing={standing_of(session)}/>
      </p>
    </hgroup>
    <SessionActions session={session}/>
  </header>
  <section class="stack">
    <h2>
      match session.status {
        :booked => "What to ask"
        :held => "What was asked"
        :canceled | :missed => "What was planned"
      }
    </h2>
    if session.status == :booked {
      <SetEditor
        brief={session.brief}
        questions={session.questions}
        on.change={set_questions(value)}
      />
    } else {
      <QuestionSet brief={session.brief} questions={session.questions}>
        view footer(question) { <ChangesSince asked={question}/> }
      </QuestionSet>
    }
  </section>
}

view ChangesSince(asked: Question) {
  entry = store.bank.catalog.entries.get(asked.id) else return

  if entry.question.wording != asked.wording {
    <details>
      <summary>"This has been reworded since"</summary>
      <WordingDiff before={asked.wording} after={entry.question.wording}/>
    </details>
  }
  if entry.retirement is some(retirement) {
    <small class="warning">{words.retired(retirement)}</small>
  }
}
