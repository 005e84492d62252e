// The cards of a preview, on which replacements are chosen for a booking's questions.
import locale
import ../rules/ids { QuestionId }
import ../rules/offers { Impact }
import ../rules/question { Question }
import ../rules/reports { Rebooking }
import ../rules/session { Session }
import ../words
import ./question_set { Facts }
import ./set_editor { LeakWarning }

// A retirement lists this many. The rest can be reached afterward, by a swap on the session's own
// screen.
const options_shown = 4

pub view ImpactCard(impact: Impact, chosen: List<Question>, on.pick: List<Question>) {
  live session = impact.session

  <article class="card stack impact">
    <div>
      <h3>{words.candidate_of(@session)}</h3>
      <small class="muted">
        "{locale.date_time(@session.starts)} with {words.interviewer_of(@session)} · "
        <del>{impact.outgoing.title}</del>
      </small>
    </div>
    <Options impact={impact} chosen={chosen} limit={options_shown} on.pick={on.pick(value)}/>
    <NoReplacement impact={impact} chosen={chosen} on.pick={on.pick([])}/>
    <Gaps session={@session.with_swap(impact.outgoing.id, chosen)}/>
  </article>
}

// `on.pick` is given a spoiled question, and what's to replace it.
pub view RebookingCard(rebooking: Rebooking, on.pick: (QuestionId, List<Question>)) {
  live booking = rebooking.booking

  <article class="card stack impact">
    <div>
      <h3>{words.candidate_of(@booking)}</h3>
      <small class="muted">
        "{locale.date_time(@booking.starts)} with {words.interviewer_of(@booking)}"
      </small>
    </div>
    for swap in rebooking.swaps key swap.impact.outgoing.id {
      (impact, outgoing) = (swap.impact, swap.impact.outgoing)
      <div class="stack swap" role="group" aria-label="Instead of {outgoing.title}">
        <h4>"Loses “{outgoing.title}”"</h4>
        <div class="options">
          <Options impact={impact} chosen={swap.chosen} on.pick={on.pick((outgoing.id, value))}/>
        </div>
        <NoReplacement impact={impact} chosen={swap.chosen} on.pick={on.pick((outgoing.id, []))}/>
      </div>
    }
    <Gaps session={rebooking.outcome()}/>
  </article>
}

view Options(impact: Impact, chosen: List<Question>, limit: Int? = none, on.pick: List<Question>) {
  for rank, option in impact.found.options key option.map(it => it.id) {
    if limit is some(most) and rank >= most and option != chosen { continue }
    <label>
      <input
        type="radio"
        name="swap-{Int(impact.session.id)}-{Int(impact.outgoing.id)}"
        aria-label={words.titles(option)}
        checked={option == chosen}
        on.change={on.pick(option)}
      />
      <span class="stack">
        for question in option {
          <span class="row">
            <b>{question.title}</b><Facts question={question}/><LeakWarning question={question}/>
          </span>
        }
      </span>
    </label>
  }
}

view NoReplacement(impact: Impact, chosen: List<Question>, on.pick) {
  if impact.found.gave_up {
    <p>{words.gave_up}</p>
  } else if impact.found.options.is_empty() {
    <p>"No replacement fits this session."</p>
  } else {
    <label>
      <input
        type="radio"
        name="swap-{Int(impact.session.id)}-{Int(impact.outgoing.id)}"
        checked={chosen.is_empty()}
        on.change={on.pick()}
      />
      "Don't replace it"
    </label>
  }
}

view Gaps(session: Session) {
  gaps = session.gaps()

  if not gaps.is_empty() {
    <p class="alert danger">"{words.skills(gaps)} won't be covered."</p>
  }
}
