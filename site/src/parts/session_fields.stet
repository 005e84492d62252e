// The fields that say who a session is with, when, and what it asked.
import locale
import text_search
import time { Date, TimeOfDay }
import unicode
import widgets/combobox
import ../dates
import ../rules/directory { Person, is_same_name, name_key }
import ../rules/ids { CandidateId, InterviewerId, QuestionId, SessionId }
import ../rules/session { Brief }
import ../store
import ../words
import ./look_alikes { LookAlikes }
import ./many_field { Chips, ManyField }
import ./notices { show_refusal }

type Choice = known(CandidateId, Person) | newcomer(Text)

const max_matches = 30

// Finds a returning candidate by name or address, or adds a new one.
pub view CandidateField(edit chosen: CandidateId?) {
  var typed = @chosen.map(id => store.bank.directory.candidate_name(id)) else ""
  var in_doubt: Person? = none

  live chosen_name = @chosen.map(id => store.bank.directory.candidate_name(id))

  // If another tab restores a backup, the same id may be someone else's.
  task drop_stale_choice {
    restart on @chosen_name

    if @chosen_name is some(name) and not is_same_name(name, @typed) { @chosen = none }
  }

  fn type_name(text: Str) {
    @typed = text
    matches = named(text)
    @chosen = if matches.size == 1 { matches[0] } else { none }
  }

  fn pick(choice: Choice) {
    match choice {
      :known(id, _) => choose(id)
      :newcomer(name) => add_candidate(Person { name })
    }
  }

  fn choose(id: CandidateId) {
    (@chosen, @typed) = (id, store.bank.directory.candidate_name(id))
  }

  fn add_candidate(person: Person) {
    id = store.change(
      "{person.name} was added.",
      (edit bank, _) => bank.save_candidate(none, person),
    ) catch refusal {
      if refusal == :look_alike { @in_doubt = person } else { show_refusal(refusal) }
      return
    }

    choose(id)
  }

  <div class="field">
    <label for="candidate">"Candidate"</label>
    <combobox.Combobox
      id="candidate"
      placeholder="Type a name"
      text={@typed}
      options={choices(unicode.trim(@typed))}
      on.input={type_name(value)}
      on.pick={pick(value)}
    >
      view row(choice) {
        match choice {
          :known(_, person) => <span>
            "{person.name} " <small class="muted">{person.email}</small>
          </span>
          :newcomer(name) => "Add “{name}” as a new candidate"
        }
      }
    </combobox.Combobox>
  </div>
  if @in_doubt is some(newcomer) {
    <LookAlikes
      person={newcomer}
      on.choose={choose(value)}
      on.add={choose(value)}
      on.close={@in_doubt = none}
    />
  }
}

fn named(name: Str) -> List<CandidateId> {
  people = store.bank.directory.candidates
  key = name_key(name)
  people.keys().filter(id => name_key(people[id].name) == key)
}

fn choices(typed: Str) -> List<Choice> {
  namesakes = named(typed)
  var people = store.bank.directory.candidates.map((id, person) => (id, person))
  people.retain(((id, person)) => {
    namesakes.has(id) or text_search.contains("{person.name} {person.email}", typed)
  })

  locale.sort_by(edit people, ((_, person)) => person.name)
  people.truncate(max_matches)
  var found = people.map(((id, person)) => Choice.known(id, person))
  if not typed.is_empty() and namesakes.is_empty() { found.push(:newcomer(typed)) }
  found
}

pub view InterviewerField(edit chosen: InterviewerId?) {
  <label>
    "Interviewer"
    <select required value={edit @chosen}>
      <option value="">"Choose…"</option>
      for (id, label) in words.people_to_pick(store.bank.directory.interviewers) key id {
        <option value="{Int(id)}">{label}</option>
      }
    </select>
  </label>
}

// `starts` is none while the date or the time is blank.
pub view StartFields(edit starts: Moment?) {
  var day: Date? = @starts.map(moment => dates.day_of(moment))
  var clock: TimeOfDay? = @starts.map(moment => dates.clock_of(moment))

  fn combine() {
    @starts = if @day is some(day) and @clock is some(clock) {
      dates.moment_at(day, clock)
    } else {
      none
    }
  }

  <div class="pair">
    <label>"Date" <input type="date" required value={edit @day} on.input={combine()}/></label>
    <label>"Time" <input type="time" required value={edit @clock} on.input={combine()}/></label>
  </div>
}

pub view AskedField(label: Str, left_out: [QuestionId] = [], edit chips: Chips<QuestionId>) {
  <ManyField
    id="asked"
    label={label}
    choices={words.questions_to_pick().filter(((id, _)) => not left_out.has(id))}
    chips={edit @chips}
  />
  <small class="muted">"Each is kept in the wording that it had at the time."</small>
}

pub view ClashWarning(starts: Moment, brief: Brief, moving: SessionId? = none) {
  for other in store.bank.schedule.sessions
      if other.id != moving and other.clashes_with(starts, brief) {
    <p class="alert warning clash">"This overlaps {words.session_name(other.id)}."</p>
  }
}
