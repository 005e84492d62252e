import router
import unicode
import ../rules/directory { Person }
import ../rules/ids { CandidateId, InterviewerId }
import ../rules/refusal { Refusal, check_unchanged }
import ../store
import ./form_dialog { FormDialog }
import ./look_alikes { LookAlikes }

// Someone with no id is new.
pub type Who = candidate(CandidateId?) | interviewer(InterviewerId?)

pub view PersonForm(title: Str, who: Who, person: Person = Person { name: "" }, on.close) {
  var opened = person
  var name = person.name
  var email = person.email
  var problem: Refusal? = none
  var in_doubt: Person? = none

  fn save() {
    entered = Person { name: unicode.trim(@name), email: unicode.trim(@email) }
    @problem = none
    save_person(who, @opened, entered) catch refusal {
      if refusal == :look_alike { @in_doubt = entered } else { @problem = refusal }
      return
    }

    on.close()
  }

  fn show_candidate(id: CandidateId) {
    on.close()
    router.push("/candidates/{Int(id)}")
  }

  <FormDialog
    title={title}
    accept="Save"
    problem={@problem}
    on.accept={save()}
    on.close={on.close()}
  >
    <label>"Full name" <input autofocus value={edit @name}/></label>
    <label>"Email address" <input type="email" placeholder="Optional" value={edit @email}/></label>
  </FormDialog>
  if @in_doubt is some(newcomer) {
    <LookAlikes
      person={newcomer}
      on.choose={show_candidate(value)}
      on.add={on.close()}
      on.close={@in_doubt = none}
    />
  }
}

fn save_person(who: Who, opened: Person, person: Person) {
  store.change("{person.name} was saved.", (edit bank, _) => match who {
    :candidate(id) => {
      if id is some(known) {
        check_unchanged(opened, bank.directory.candidates.get(known))
      }

      _ = bank.save_candidate(id, person)
    }
    :interviewer(id) => {
      if id is some(known) {
        check_unchanged(opened, bank.directory.interviewers.get(known))
      }

      _ = bank.save_interviewer(id, person)
    }
  })
}
