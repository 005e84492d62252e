import router
import text_search
import unicode
import widgets/combobox
import ../rules/catalog { Entry }
import ../rules/directory { is_same_name }
import ../rules/ids { FamilyId, QuestionId }
import ../rules/question { Difficulty, Minutes, Question, band_of }
import ../rules/refusal { Refusal }
import ../store
import ../words
import ./form_dialog { FormDialog }
import ./many_field { ManyField, chips_of }

pub table Purpose | title: Str {
  new_question    | "Write a question"
  new_variant     | "Write a variant"
  revision        | "Edit this question"
}

// Its id and its family are filled in when it's saved.
pub const blank = Entry {
  question: Question {
    id: QuestionId(0),
    family: FamilyId(0),
    title: "",
    wording: "",
    skills: [],
    difficulty: 5,
    minutes: 20,
  },
}

// `source` is the question to revise, or the one that a new question starts as a copy of.
pub view QuestionForm(purpose: Purpose, source: Entry, on.close) {
  var opened = source
  var family = store.bank.catalog.families_in_use().get(source.question.family) else ""
  var title = if purpose == :revision { source.question.title } else { "" }
  var wording = source.question.wording
  var skills = chips_of(source.question.skills)
  var difficulty: Difficulty = source.question.difficulty
  var minutes: Minutes? = source.question.minutes
  var trained = chips_of(if purpose == :revision { source.trained } else { [] })
  var first_family = @family
  var first_chips = (@skills, @trained)
  var problem: Refusal? = none

  fn save() {
    (some(skill_ids), some(trained_ids)) = (@skills.picked(), @trained.picked()) else {
      @problem = :not_picked([@skills.unpicked(), @trained.unpicked()].filter_map(it => it))
      return
    }

    question = Question {
      ..@opened.question,
      title: unicode.trim(@title),
      wording: unicode.trim(@wording),
      skills: skill_ids,
      difficulty: @difficulty,
      minutes: @minutes else return,
    }

    revised = if purpose == :revision { some(@opened) } else { none }
    family_name = unicode.trim(@family)

    // The name isn't looked up if it's as it was, since another tab may have renamed the family.
    is_as_it_was = purpose != :new_question and is_same_name(family_name, @first_family)
    beside = if is_as_it_was { some(@opened.question.id) } else { none }
    id = save_question(
      Entry { question, trained: trained_ids },
      family_name,
      beside,
      revised,
    ) catch refusal {
      @problem = refusal
      return
    }

    on.close()
    if purpose != :revision { router.push("/questions/{Int(id)}") }
  }

  <FormDialog
    title={purpose.title}
    accept="Save"
    problem={@problem}
    has_new_chips={(@skills, @trained) != @first_chips or @family != @first_family}
    on.accept={save()}
    on.close={on.close()}
  >
    <div class="pair">
      <label>"Title" <input autofocus value={edit @title}/></label>
      <FamilyField
        name={edit @family}
        fixed={
          if purpose == :new_variant {
            store.bank.catalog.family_name(source.question.family)
          } else {
            none
          }
        }
      />
    </div>
    <label>
      "Wording"
      <textarea class="wording" value={edit @wording}></textarea>
    </label>
    if purpose == :revision {
      <small class="muted">
        "Upcoming sessions get the new wording. Past ones keep what was asked."
      </small>
    }
    <div class="pair">
      <label>
        "Difficulty"
        <select value={edit @difficulty}>
          for level in 1..=9 {
            <option value="{level}">"{band_of(level).label} {level}"</option>
          }
        </select>
      </label>
      <label>"Minutes to answer" <input inputmode="numeric" required value={edit @minutes}/></label>
    </div>
    <ManyField
      id="skills"
      label="Skills that it tests"
      choices={store.bank.directory.skills.map((id, skill) => (id, skill.name))}
      chips={edit @skills}
    />
    <ManyField
      id="trained"
      label="Trained interviewers"
      choices={words.people_to_pick(store.bank.directory.interviewers)}
      chips={edit @trained}
    />
  </FormDialog>
}

// The question goes in whichever family `beside` is in by now, or else in the one that's named.
// A revision is refused if another tab has changed the question since the form was opened.
fn save_question(draft: Entry, name: Str, beside: QuestionId?, revised: Entry?) -> QuestionId {
  store.change("“{draft.question.title}” was saved.", (edit bank, now) => {
    id = revised?.question.id else bank.catalog.next_id()
    if bank.catalog.entries.get(id) != revised { fail Refusal.changed_elsewhere }
    known = if beside is some(other) { bank.catalog.family_of(other) } else { none }
    family = known else blank.question.family
    bank.save_question(Question { ..draft.question, id, family }, name, draft.trained, now)
    id
  })
}

view FamilyField(edit name: Text, fixed: Text?) {
  live names = store.bank.catalog.families_in_use().values()
  live matches = @names.filter(it => text_search.contains(it, @name)).sorted()

  <div class="field">
    <label for="family">"Family of variants"</label>
    <combobox.Combobox
      id="family"
      placeholder="Choose one, or name a new one"
      readonly={fixed is not none}
      text={fixed else @name}
      options={if fixed is none { @matches } else { [] }}
      on.input={@name = value}
      on.pick={@name = value}
    >
      view row(family) { {family} }
    </combobox.Combobox>
  </div>
}
