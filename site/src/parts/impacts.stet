// The cards of a preview, on which replacements are chosen for a booking's questions.
import locale
import ../rules/ids { QuestionId }
import ../rules/offers { Impact }
import ../rules/question { Question }
import ../rules/reports { Rebooking }
import ../rules/session { Session }
import ../words
import ./question_set { Facts }
import ./set_editor { LeakWarning }

// A retirement lists this many. The rest can be reached afterward, by a swap on the session's own
// screen.
const options_shown = 4

pub view ImpactCard(impact: Impact, chosen: List<Question>, on.pick: List<Question>) {
  <BookingCard
    outcome={impact.session.with_swap(impact.outgoing.id, chosen)}
    struck_out={impact.outgoing.title}
  >
    <Options impact={impact} chosen={chosen} limit={options_shown} on.pick={on.pick(value)}/>
    <NoReplacement impact={impact} chosen={chosen} on.pick={on.pick([])}/>
  </BookingCard>
}

// `on.pick` is given a spoiled question, and what's to replace it.
pub view RebookingCard(rebooking: Rebooking, on.pick: (QuestionId, List<Question>)) {
  <BookingCard outcome={rebooking.outcome()}>
    for swap in rebooking.swaps key swap.impact.outgoing.id {
      (impact, outgoing) = (swap.impact, swap.impact.outgoing)
      <div class="stack swap" role="group" aria-label="Instead of {outgoing.title}">
        <h4>"Loses “{outgoing.title}”"</h4>
        <div class="options">
          <Options impact={impact} chosen={swap.chosen} on.pick={on.pick((outgoing.id, value))}/>
        </div>
        <NoReplacement impact={impact} chosen={swap.chosen} on.pick={on.pick((outgoing.id, []))}/>
      </div>
    }
  </BookingCard>
}

// `outcome` is the booking as the choices on the card would leave it.
view BookingCard(outcome: Session, struck_out: Text? = none, children: view()) {
  live gaps = outcome.gaps()

  <article class="card stack impact">
    <div>
      <h3>{words.candidate_of(outcome)}</h3>
      <small class="muted">
        "{locale.date_time(outcome.starts)} with {words.interviewer_of(outcome)}"
        if struck_out is some(title) { " · " <del>{title}</del> }
      </small>
    </div>
    children()
    if not @gaps.is_empty() {
      <p class="alert danger">"{words.skills(@gaps)} won't be covered."</p>
    }
  </article>
}

view Options(impact: Impact, chosen: List<Question>, limit: Int? = none, on.pick: List<Question>) {
  for rank, option in impact.found.options key option.map(it => it.id) {
    if limit is some(most) and rank >= most and option != chosen { continue }
    <label>
      <Radio
        impact={impact}
        label={words.titles(option)}
        is_chosen={option == chosen}
        on.pick={on.pick(option)}
      />
      <span class="stack">
        for question in option {
          <span class="row">
            <b>{question.title}</b><Facts question={question}/><LeakWarning question={question}/>
          </span>
        }
      </span>
    </label>
  }
}

view NoReplacement(impact: Impact, chosen: List<Question>, on.pick) {
  if impact.found.gave_up {
    <p>{words.gave_up}</p>
  } else if impact.found.options.is_empty() {
    <p>"No replacement fits this session."</p>
  } else {
    <label>
      <Radio impact={impact} is_chosen={chosen.is_empty()} on.pick={on.pick()}/>
      "Don't replace it"
    </label>
  }
}

// All the choices for one outgoing question are in one group.
view Radio(impact: Impact, label: Text? = none, is_chosen: Bool, on.pick) {
  <input
    type="radio"
    name="swap-{Int(impact.session.id)}-{Int(impact.outgoing.id)}"
    aria-label={label}
    checked={is_chosen}
    on.change={on.pick()}
  />
}
