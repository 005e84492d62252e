// Previews a retirement. Nothing changes until it's confirmed.
import locale
import router
import unicode
import ../layout { Layout }
import ../offering
import ../parts/impacts { ImpactCard }
import ../parts/notices { NotFound, OutOfDate, Problem }
import ../parts/stock_table { StockTable }
import ../rules/catalog { Reason, Retirement }
import ../rules/ids { QuestionId, SessionId }
import ../rules/question { Question }
import ../rules/refusal { Refusal }
import ../rules/stock
import ../store

view RetireScreen(id: Int) at "/questions/{id}/retire" in Layout {
  if store.bank.catalog.entries.get(QuestionId(id)) is some(entry) and entry.is_active() {
    <Preview key={id} question={entry.question}/>
  } else {
    <NotFound what="question to retire"/>
  }
}

view Preview(question: Question) {
  var reason = Reason.leaked
  var note = ""
  var is_whole_family = false
  var picks = Map<SessionId, List<Question>>()
  var problem: Refusal? = none

  live siblings = store.bank.catalog.variants(question.family)
    .filter(it => it.is_active() and it.question.id != question.id)
    .map(it => it.question)
  live retiring: List<QuestionId> = if @is_whole_family {
    @siblings.map(it => it.id) + [question.id]
  } else {
    [question.id]
  }

  live impacts = offering.impacts(@retiring) else []

  task guard_work {
    run while not @note.is_blank() or not @picks.is_empty()

    await router.ask_before_leaving("Discard your note and your choice of replacements?")
  }

  fn retire() {
    (ids, why, remark) = (copy @retiring, @reason, Text(unicode.trim(@note)))
    chosen = Map.of(@impacts, it => (it.session.id, it.choice(@picks.get(it.session.id))))
    store.change("Retired {ids.size.with_noun("question", "questions")}.", (edit bank, now) => {
      bank.retire(ids, Retirement { reason: why, at: now, note: remark }, chosen)
    }) catch refusal {
      @problem = refusal
      return
    }

    router.replace("/questions/{Int(question.id)}")
  }

  <title>"Retire {question.title} · Unseen"</title>
  <header>
    <hgroup>
      <h1>"Retire “{question.title}”"</h1>
      <p>
        "This is a preview. Nothing changes until you confirm it, and past sessions keep what they asked."
      </p>
    </hgroup>
    <div class="row">
      <button class="ghost" on.click={router.push("/questions/{Int(question.id)}")}>
        "Keep it"
      </button>
      <button class="primary danger" on.click={retire()}>
        "Retire {@retiring.size.with_noun("question", "questions")}"
      </button>
    </div>
  </header>
  <Problem refusal={@problem}/>
  <div class="card stack">
    <div class="pair">
      <label>
        "Reason"
        <select value={edit @reason}>
          for choice in Reason.all { <option value={choice.name}>{choice.label}</option> }
        </select>
      </label>
      <label>"Note" <input placeholder="Optional" value={edit @note}/></label>
    </div>
    if not @siblings.is_empty() {
      <label>
        <input type="checkbox" checked={edit @is_whole_family}/>
        "Retire the rest of its family too: {locale.list(@siblings.map(it => it.title))}"
      </label>
    }
  </div>
  <div class="columns">
    <section class="stack">
      <h2>"Upcoming sessions"</h2>
      if store.is_out_of_date {
        <OutOfDate/>
      } else if @impacts.is_empty() {
        <p class="empty">"No upcoming session is affected."</p>
      } else {
        <p class="muted">
          "A replacement is from another family, new to the candidate, in the same band and within the interviewer's training."
        </p>
      }
      for impact in @impacts key impact.session.id {
        <ImpactCard
          impact={impact}
          chosen={impact.choice(@picks.get(impact.session.id))}
          on.pick={@picks[impact.session.id] = value}
        />
      }
    </section>
    <StockAfter retiring={@retiring}/>
  </div>
}

view StockAfter(retiring: [QuestionId]) {
  live thinned = stock.thinned_by(store.bank, retiring)

  <section class="stack">
    <h2>"Stock afterward"</h2>
    if @thinned.is_empty() { <p class="muted">"No skill loses a family."</p> }
    for shelf in @thinned key (shelf.skill, shelf.band) {
      <p class="alert thinned" class.warning={shelf.is_short()}>
        "{store.bank.directory.skill_name(shelf.skill)} drops to {shelf.families.with_noun("family", "families")} in the {shelf.band.label} band"
        if shelf.is_short() { ", short of its target of {shelf.target}." } else { "." }
      </p>
    }
    <StockTable shelves={stock.shelves_without(store.bank, retiring)} label="Stock afterward"/>
  </section>
}
