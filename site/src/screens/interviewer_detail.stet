import router
import ../layout { Layout }
import ../parts/notices { NotFound, show_refusal }
import ../parts/person_form { PersonForm }
import ../parts/session_list { SessionList }
import ../rules/catalog { Entry }
import ../rules/directory { Person }
import ../rules/ids { FamilyId, InterviewerId, QuestionId }
import ../store

view InterviewerScreen(id: Int) at "/interviewers/{id}" in Layout {
  if store.bank.directory.interviewers.get(InterviewerId(id)) is some(person) {
    <InterviewerDetail key={id} id={InterviewerId(id)} person={person}/>
  } else {
    <NotFound what="interviewer"/>
  }
}

view InterviewerDetail(id: InterviewerId, person: Person) {
  var is_editing = false

  live sessions = store.bank.schedule.latest_first(session => session.brief.interviewer == id)

  <title>"{person.name} · Unseen"</title>
  <header>
    <hgroup><h1>{person.name}</h1><p>{person.email}</p></hgroup>
    <div class="row">
      if @sessions.is_empty() {
        <button class="ghost" on.click={remove(id)}>"Remove"</button>
      }
      <button on.click={@is_editing = true}>"Edit"</button>
    </div>
  </header>
  <div class="columns">
    <section>
      <h2>"Trained to ask"</h2>
      if store.bank.catalog.entries.is_empty() {
        <p class="empty">"There are no questions yet."</p>
      }
      <div class="training">
        for family, name in store.bank.catalog.families_in_use() {
          variants = store.bank.catalog.variants(family).filter(entry => entry.is_active())
          if not variants.is_empty() {
            <FamilyTraining who={id} family={family} name={name} variants={variants}/>
          }
        }
      </div>
    </section>
    <section>
      <h2>"Sessions"</h2>
      <SessionList sessions={@sessions} empty="There have been none."/>
    </section>
  </div>
  if @is_editing {
    <PersonForm
      title="Edit this interviewer"
      who={:interviewer(id)}
      person={person}
      on.close={@is_editing = false}
    />
  }
}

view FamilyTraining(who: InterviewerId, family: FamilyId, name: Str, variants: [Entry]) {
  live known = variants.count(entry => entry.trained.has(who))

  <div class="family">
    <label>
      <input
        type="checkbox"
        checked={@known == variants.size}
        indeterminate={0 < @known < variants.size}
        on.change={train_family(who, family, checked)}
      />
      <span><b>{name}</b></span>
    </label>
    for entry in variants key entry.question.id {
      <label class="variant">
        <input
          type="checkbox"
          checked={entry.trained.has(who)}
          on.change={train(who, [entry.question.id], checked)}
        />
        {entry.question.title}
      </label>
    }
  </div>
}

fn train(who: InterviewerId, ids: [QuestionId], is_trained: Bool) {
  store.change(
    "The training was changed.",
    (edit bank, _) => bank.set_training(ids, who, is_trained),
  ) catch refusal {
    show_refusal(refusal)
  }
}

fn train_family(who: InterviewerId, family: FamilyId, is_trained: Bool) {
  store.change(
    "The training was changed.",
    (edit bank, _) => bank.set_family_training(family, who, is_trained),
  ) catch refusal {
    show_refusal(refusal)
  }
}

fn remove(id: InterviewerId) {
  store.change(
    "The interviewer was removed.",
    (edit bank, _) => bank.remove_interviewer(id),
  ) catch refusal {
    return show_refusal(refusal)
  }

  router.replace("/interviewers")
}
