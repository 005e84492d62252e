// The questions of one session, as they're offered, booked or were asked.
import icons { Icon }
import ../rules/question { Question, total_minutes, uncovered }
import ../rules/session { Brief }
import ../store
import ./badges { DifficultyBadge, SkillBadges }

// `footer` is drawn at the end of each question's card.
pub view QuestionSet(brief: Brief, questions: [Question], footer: view(Question)) {
  <TimeBar brief={brief} questions={questions}/>
  <Coverage brief={brief} questions={questions}/>
  for at, question in questions {
    <QuestionCard question={question} place={at + 1}>footer(question)</QuestionCard>
  }
}

pub view QuestionCard(question: Question, place: Int? = none, children: view()) {
  <article class="card stack question band-{question.band().name}">
    <header>
      if place is some(number) { <span class="place" aria-hidden="true">"{number}"</span> }
      <div>
        <h3><a href="/questions/{Int(question.id)}">{question.title}</a></h3>
        <small class="muted">{store.bank.catalog.family_name(question.family)}</small>
      </div>
      <Facts question={question}/>
    </header>
    <p class="wording">{question.wording}</p>
    children()
  </article>
}

pub view Facts(question: Question) {
  <span class="row facts">
    <SkillBadges skills={question.skills}/>
    <DifficultyBadge difficulty={question.difficulty}/>
    <span class="badge">"{question.minutes} min"</span>
  </span>
}

// Each question takes its share of the session's length, and what's left is hatched.
view TimeBar(brief: Brief, questions: [Question]) {
  <div class="time-bar" aria-hidden="true">
    for question in questions {
      <div
        class="band-{question.band().name}"
        style.width="{F64(question.minutes) * 100.0 / F64(brief.minutes)}%"
      >
        <b>{question.title}</b>
        <small>"{question.minutes} min"</small>
      </div>
    }
  </div>
}

view Coverage(brief: Brief, questions: [Question]) {
  live gaps = uncovered(brief.skills, questions)

  <div class="row coverage">
    for skill in brief.skills {
      name = store.bank.directory.skill_name(skill)
      if @gaps.has(skill) {
        <span class="badge danger"><Icon name={icons.triangle_alert}/>"{name} isn't covered"</span>
      } else {
        <span class="badge success"><Icon name={icons.check}/>{name}</span>
      }
    }
    <span class="end muted">"{total_minutes(questions)} of {brief.minutes} minutes"</span>
  </div>
}
