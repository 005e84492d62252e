// Opens a session: the brief is on one side, and the set that's offered for it on the other.
import router
import ../dates
import ../layout { Layout }
import ../offering
import ../parts/funnel { Funnel }
import ../parts/notices { OutOfDate, Problem }
import ../parts/session_fields { CandidateField, ClashWarning, InterviewerField, StartFields }
import ../parts/set_editor { SetEditor }
import ../rules/ids { CandidateId, InterviewerId, SkillId }
import ../rules/offers { Shortfall }
import ../rules/question { Band, Minutes, Question, uncovered }
import ../rules/refusal { Refusal }
import ../rules/session { Brief }
import ../store
import ../words

view Planner(returning: Int? = none) at "/sessions/new" in Layout {
  var candidate = returning.map(id => CandidateId(id))
  var interviewer = store.bank.directory.interviewers.keys().first()
  var starts: Moment? = dates.tomorrow_morning(Clock.now())
  var band = Band.medium
  var minutes: Minutes? = 60
  var skills: List<SkillId> = []
  var hand_picked: List<Question>? = none
  var problem: Refusal? = none

  live draft = brief_of(@candidate, @interviewer, @skills, @band, @minutes)
  live offer = if @draft is some(draft) { offering.set_for(draft, @hand_picked) } else { none }
  live is_hand_picked = @hand_picked is some(picked) and @offer == :set(picked)

  // With no skills there's nothing to offer or to book, but a hand-picked set stays in sight.
  live brief = if @skills.is_empty() and not @is_hand_picked { none } else { @draft }
  live is_ready = not @skills.is_empty()
    and @offer is some(:set(questions))
    and uncovered(@skills, questions).is_empty()

  task guard_work {
    run while @hand_picked is not none

    await router.ask_before_leaving("Discard the set that you've picked?")
  }

  fn require_skill(skill: SkillId, is_required: Bool) {
    @skills.retain(other => other != skill)
    if is_required { @skills.push(skill) }
  }

  fn book() {
    (some(moment), some(wanted), some(:set(questions))) = (@starts, @brief, @offer) else return
    id = store.change(
      "The session is booked.",
      (edit bank, now) => bank.book(moment, wanted, questions, now),
    ) catch refusal {
      @problem = refusal
      return
    }

    router.replace("/sessions/{Int(id)}")
  }

  <title>"Open a session · Unseen"</title>
  <header>
    <hgroup>
      <h1>"Open a session"</h1>
      <p>"Say what it has to test, and the bank offers questions that are new to the candidate."</p>
    </hgroup>
  </header>
  <div class="planner">
    <form class="card" on.submit={book()} on.input={@problem = none}>
      <CandidateField chosen={edit @candidate}/>
      <InterviewerField chosen={edit @interviewer}/>
      <StartFields starts={edit @starts}/>
      <div class="pair">
        <label>
          "Band"
          <select value={edit @band}>
            for choice in Band.all { <option value={choice.name}>{choice.label}</option> }
          </select>
        </label>
        <label>"Minutes" <input inputmode="numeric" required value={edit @minutes}/></label>
      </div>
      <fieldset class="toggles">
        <legend>"Required skills"</legend>
        for id, skill in store.bank.directory.skills {
          <label>
            <input
              type="checkbox"
              checked={@skills.has(id)}
              on.change={require_skill(id, checked)}
            />
            {skill.name}
          </label>
        }
      </fieldset>
      if @starts is some(starts) and @brief is some(brief) {
        <ClashWarning starts={starts} brief={brief}/>
      }
      <Problem refusal={@problem}/>
      <button class="primary" disabled={not @is_ready}>"Book this session"</button>
    </form>
    <div class="stack">
      if @brief is some(brief) and @offer is some(offer) {
        if @is_hand_picked {
          <div class="row">
            <span class="muted">
              "This set was picked by hand, so it doesn't follow the skills."
            </span>
            <button class="small end" on.click={@hand_picked = none}>"Start afresh"</button>
          </div>
        }
        match offer {
          :set(questions) => <SetEditor
            brief={brief}
            questions={questions}
            on.change={@hand_picked = value}
          />
          :no_set(shortfall) => <NoSet shortfall={shortfall} on.lengthen={@minutes = value}/>
        }
        <Funnel brief={brief}/>
      } else if store.is_out_of_date {
        <OutOfDate/>
      } else {
        <p class="empty">
          "Choose a candidate, an interviewer, a length and at least one skill, and a set appears here."
        </p>
      }
    </div>
  </div>
}

fn brief_of(
  candidate: CandidateId?,
  interviewer: InterviewerId?,
  skills: [SkillId],
  band: Band,
  minutes: Minutes?,
) -> Brief? {
  if not store.bank.directory.candidates.has(try candidate) { return none }
  Brief {
    candidate: try candidate,
    interviewer: try interviewer,
    skills,
    band,
    minutes: try minutes,
  }
}

view NoSet(shortfall: Shortfall, on.lengthen: Minutes) {
  <div class="card stack no-set" role="status">
    <h2>"No set was found"</h2>
    match shortfall {
      :nothing_tests(skills) => <p>
        "No fresh question is left for {words.skills(skills)}. Try another interviewer or band, or write a new family."
      </p>
      :needs_minutes(least) => {
        <p>"The shortest set that covers these skills takes {least} minutes."</p>
        if Minutes.of(least) is some(length) {
          <div><button on.click={on.lengthen(length)}>"Make it {least} minutes"</button></div>
        }
      }
      :too_few_families => <p>
        "Covering these skills would take two variants of one family. Require fewer, or write a new family."
      </p>
      :gave_up => <p>"There were too many combinations to try. Require fewer skills."</p>
    }
  </div>
}
