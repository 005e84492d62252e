import icons { Icon }
import widgets/dialog
import ../offering
import ../rules/ids { QuestionId }
import ../rules/question { Question, swapped }
import ../rules/session { Brief }
import ../store
import ../words
import ./notices { OutOfDate }
import ./question_set { Facts, QuestionSet }

// A set whose questions can be swapped, removed and added to, from what the bank offers.
pub view SetEditor(brief: Brief, questions: [Question], on.change: List<Question>) {
  var swapping: QuestionId? = none
  var is_adding = false

  <QuestionSet brief={brief} questions={questions}>
    view footer(question) {
      <div class="row no-print">
        <button
          type="button"
          class="small"
          aria-label="Swap {question.title}"
          on.click={@swapping = question.id}
        >
          <Icon name={icons.arrow_left_right}/>"Swap"
        </button>
        <button
          type="button"
          class="small ghost"
          aria-label="Remove {question.title}"
          on.click={on.change(swapped(questions, question.id, []))}
        >
          "Remove"
        </button>
        <LeakWarning question={question}/>
      </div>
    }
  </QuestionSet>
  <div class="no-print">
    <button type="button" class="ghost" on.click={@is_adding = true}>
      <Icon name={icons.plus}/>"Add a question"
    </button>
  </div>
  if questions.first_where(question => question.id == @swapping) is some(outgoing) {
    found = offering.replacements(brief, questions, outgoing)
    <Picker
      title="Instead of “{outgoing.title}”"
      demand="from another family, test the same skills, and fit the time"
      brief={brief}
      options={copy found?.options}
      gave_up={found?.gave_up == true}
      on.pick={on.change(swapped(questions, outgoing.id, value))}
      on.close={@swapping = none}
    />
  }
  if @is_adding {
    <Picker
      title="One more question"
      demand="from another family, and fit the time that's left"
      brief={brief}
      options={offering.additions(brief, questions)}
      on.pick={on.change(questions + value)}
      on.close={@is_adding = false}
    />
  }
}

view Picker(
  title: Str,
  demand: Str,
  brief: Brief,
  options: List<List<Question>>?,
  gave_up: Bool = false,
  on.pick: List<Question>,
  on.close,
) {
  live candidate = store.bank.directory.candidate_name(brief.candidate)
  live interviewer = store.bank.directory.interviewer_name(brief.interviewer)

  <dialog.Dialog class="roomy" aria-label={title} on.close={on.close()}>
    <div class="stack">
      <h2>{title}</h2>
      <p class="muted">
        "It has to be in the {brief.band.label} band, new to {@candidate} and within {@interviewer}'s training. "
        "It must also be {demand}."
      </p>
      if options is none {
        <OutOfDate/>
      } else if gave_up {
        <p class="empty">{words.gave_up}</p>
      } else if options?.size == 0 {
        <p class="empty">"No question in the bank is all of those."</p>
      }
      for at, option in (options else []) key at {
        <button
          type="button"
          class="plain option"
          aria-label="Choose {words.titles(option)}"
          on.click={
            on.pick(option)
            on.close()
          }
        >
          for question in option {
            <span class="row">
              <b>{question.title}</b><span class="end"><Facts question={question}/></span>
            </span>
            <span class="muted">{question.wording}</span>
            <LeakWarning question={question}/>
          }
        </button>
      }
      <footer><button type="button" on.click={on.close()}>"Close"</button></footer>
    </div>
  </dialog.Dialog>
}

pub view LeakWarning(question: Question) {
  if store.bank.catalog.leaked_families().has(question.family) {
    <small class="warning">"A close variant of this has leaked."</small>
  }
}
