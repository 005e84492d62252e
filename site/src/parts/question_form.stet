import router
import text_search
import unicode
import widgets/combobox
import ../rules/catalog { Catalog, Entry, FamilyChoice }
import ../rules/directory { is_same_name }
import ../rules/ids { QuestionId }
import ../rules/question { Difficulty, Draft, Minutes, Question, band_of }
import ../rules/refusal { Refusal }
import ../store
import ../words
import ./form_dialog { FormDialog }
import ./many_field { ManyField, both_picked, chips_of }

// The entry is as it was when the form was opened.
pub type Purpose = new_question | new_variant(source: Entry) | revision(opened: Entry)

fn Purpose.title(self) -> Str {
  match self {
    :new_question => "Write a question"
    :new_variant(_) => "Write a variant"
    :revision(_) => "Edit this question"
  }
}

// The question that the form starts from.
fn Purpose.source(self) -> Question? {
  match self {
    :new_question => none
    :new_variant(entry) | :revision(entry) => entry.question
  }
}

const blank = Draft { title: "", wording: "", skills: [], difficulty: 5, minutes: 20 }

pub view QuestionForm(purpose: Purpose, on.close) {
  live start = purpose.source()?.draft() else blank

  var family = family_name_of(purpose)
  var title = if purpose is :revision(_) { @start.title } else { "" }
  var wording = @start.wording
  var skills = chips_of(@start.skills)
  var difficulty: Difficulty = @start.difficulty
  var minutes: Minutes? = @start.minutes
  var trained = chips_of(if purpose is :revision(opened) { opened.trained } else { [] })
  var first_family = @family
  var first_chips = (@skills, @trained)
  var problem: Refusal? = none

  fn save() {
    (skill_ids, trained_ids) = both_picked(@skills, @trained) catch refusal {
      @problem = refusal
      return
    }

    draft = Draft {
      title: unicode.trim(@title),
      wording: unicode.trim(@wording),
      skills: skill_ids,
      difficulty: @difficulty,
      minutes: @minutes else return,
    }

    (opened_for, name, first_name) = (copy purpose, unicode.trim(@family), copy @first_family)
    id = store.change("“{draft.title}” was saved.", (edit bank, now) => {
      saved = id_to_save(bank.catalog, opened_for)
      choice = family_meant(bank.catalog, opened_for, name, first_name)
      bank.save_question(saved, draft, choice, trained_ids, now)
      saved
    }) catch refusal {
      @problem = refusal
      return
    }

    on.close()
    if purpose is not :revision(_) { router.push("/questions/{Int(id)}") }
  }

  <FormDialog
    title={purpose.title()}
    accept="Save"
    problem={@problem}
    has_silent_edits={(@skills, @trained) != @first_chips or @family != @first_family}
    on.accept={save()}
    on.close={on.close()}
  >
    <div class="pair">
      <label>"Title" <input autofocus value={edit @title}/></label>
      <FamilyField
        name={edit @family}
        fixed={if purpose is :new_variant(_) { family_name_of(purpose) } else { none }}
      />
    </div>
    <label>
      "Wording"
      <textarea class="wording" value={edit @wording}></textarea>
    </label>
    if purpose is :revision(_) {
      <small class="muted">
        "Upcoming sessions get the new wording. Past ones keep what was asked."
      </small>
    }
    <div class="pair">
      <label>
        "Difficulty"
        <select value={edit @difficulty}>
          for level in 1..=9 {
            <option value="{level}">"{band_of(level).label} {level}"</option>
          }
        </select>
      </label>
      <label>"Minutes to answer" <input inputmode="numeric" required value={edit @minutes}/></label>
    </div>
    <ManyField
      id="skills"
      label="Skills that it tests"
      choices={store.bank.directory.skills.map((id, skill) => (id, skill.name))}
      chips={edit @skills}
    />
    <ManyField
      id="trained"
      label="Trained interviewers"
      choices={words.people_to_pick(store.bank.directory.interviewers)}
      chips={edit @trained}
    />
  </FormDialog>
}

// The name of the family that the form's source is in by now, or nothing for a new question.
fn family_name_of(purpose: Purpose) -> Text {
  catalog = store.bank.catalog
  source = purpose.source() else return ""
  catalog.family_name(catalog.family_of(source.id) else source.family)
}

// A revision is refused if another tab has changed the question since the form was opened.
fn id_to_save(catalog: Catalog, purpose: Purpose) -> QuestionId {
  :revision(opened) = purpose else return catalog.next_id()
  if catalog.entries.get(opened.question.id) != opened { fail Refusal.changed_elsewhere }
  opened.question.id
}

// A name that's as it was isn't looked up, since another tab may have renamed the family or moved
// the source. It means whichever family the source is in by now.
fn family_meant(catalog: Catalog, purpose: Purpose, name: Str, first_name: Str) -> FamilyChoice {
  if is_same_name(name, first_name)
      and purpose.source() is some(source)
      and catalog.family_of(source.id) is some(family) {
    return :existing(family)
  }

  :named(name)
}

view FamilyField(edit name: Text, fixed: Text?) {
  live names = store.bank.catalog.families_in_use().values()
  live matches = @names.filter(it => text_search.contains(it, @name)).sorted()

  <div class="field">
    <label for="family">"Family of variants"</label>
    <combobox.Combobox
      id="family"
      placeholder="Choose one, or name a new one"
      readonly={fixed is not none}
      text={fixed else @name}
      options={if fixed is none { @matches } else { [] }}
      on.input={@name = value}
      on.pick={@name = value}
    >
      view row(family) { {family} }
    </combobox.Combobox>
  </div>
}
