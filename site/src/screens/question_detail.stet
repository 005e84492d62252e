import avatar { Avatar }
import locale
import ../layout { Layout }
import ../parts/badges { DifficultyBadge, ReadinessBadge, readiness_of }
import ../parts/notices { NotFound, show_refusal }
import ../parts/question_form { Purpose, QuestionForm }
import ../parts/question_set { Facts }
import ../parts/rename_form { RenameForm }
import ../parts/session_list { SessionList }
import ../parts/wording_diff { WordingDiff }
import ../rules/catalog { Entry }
import ../rules/ids { QuestionId }
import ../rules/question { Question }
import ../store
import ../words

view QuestionScreen(id: Int) at "/questions/{id}" in Layout {
  if store.bank.catalog.entries.get(QuestionId(id)) is some(entry) {
    <QuestionDetail key={id} entry={entry}/>
  } else {
    <NotFound what="question"/>
  }
}

view QuestionDetail(entry: Entry) {
  var writing: Purpose? = none

  live question = entry.question
  live sessions = store.bank.schedule.latest_first(it => it.counts() and it.asks(@question.id))

  <title>"{@question.title} · Unseen"</title>
  <header>
    <hgroup>
      <h1>{@question.title}</h1>
      <p><Facts question={@question}/></p>
    </hgroup>
    <div class="row">
      <button class="ghost" on.click={@writing = :new_variant(entry)}>"Add a variant"</button>
      <button on.click={@writing = :revision(entry)}>"Edit"</button>
      if entry.is_active() {
        <a class="button" href="/questions/{Int(@question.id)}/retire">"Retire…"</a>
      } else {
        <button on.click={bring_back(@question.id)}>"Bring it back"</button>
      }
    </div>
  </header>
  if @writing is some(purpose) {
    <QuestionForm purpose={purpose} on.close={@writing = none}/>
  }
  if entry.retirement is some(retirement) {
    <p class="alert warning">"{words.retired(retirement)}. {retirement.note}"</p>
  }
  <div class="card"><p class="wording">{@question.wording}</p></div>
  <div class="columns">
    <Variants question={@question}/>
    <section>
      <h2>"Trained to ask it"</h2>
      if entry.trained.is_empty() { <p class="empty">"Nobody is, so it won't be offered."</p> }
      <ul class="list trained">
        for id in entry.trained {
          name = store.bank.directory.interviewer_name(id)
          <li>
            <div class="row"><Avatar name={name}/><a href="/interviewers/{Int(id)}">{name}</a></div>
          </li>
        }
      </ul>
    </section>
  </div>
  <div class="columns">
    <section>
      <h2>"Sessions"</h2>
      <SessionList sessions={@sessions} empty="It hasn't been asked or booked."/>
    </section>
    <Rewordings entry={entry}/>
  </div>
}

fn bring_back(id: QuestionId) {
  store.change(
    "The question is back in use.",
    (edit bank, _) => bank.bring_back(id),
  ) catch refusal {
    show_refusal(refusal)
  }
}

view Variants(question: Question) {
  var is_renaming = false

  <section>
    <header>
      <h2>"Family: {store.bank.catalog.family_name(question.family)}"</h2>
      <button class="ghost small" on.click={@is_renaming = true}>"Rename"</button>
    </header>
    if @is_renaming {
      <RenameForm family={question.family} on.close={@is_renaming = false}/>
    }
    <ul class="list variants">
      for entry in store.bank.catalog.variants(question.family) key entry.question.id {
        variant = entry.question
        <li>
          <div>
            if variant.id == question.id {
              <b>{variant.title}</b>
            } else {
              <a href="/questions/{Int(variant.id)}">{variant.title}</a>
            }
          </div>
          <ReadinessBadge readiness={readiness_of(entry)}/>
          <DifficultyBadge difficulty={variant.difficulty}/>
        </li>
      }
    </ul>
  </section>
}

view Rewordings(entry: Entry) {
  <section class="rewordings">
    <h2>"Changes to the wording"</h2>
    if entry.earlier.is_empty() { <p class="empty">"It still has its first wording."</p> }
    for at, earlier in reverse entry.earlier key at {
      <div>
        <small class="muted">{locale.date_time(earlier.replaced_at)}</small>
        <WordingDiff
          before={earlier.wording}
          after={entry.earlier.get(at + 1)?.wording else entry.question.wording}
        />
      </div>
    }
  </section>
}
