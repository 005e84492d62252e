import locale
import router
import ../layout { Layout }
import ../parts/notices { NotFound, show_refusal }
import ../parts/person_form { PersonForm }
import ../parts/session_list { SessionList }
import ../parts/stock_table { StockTable }
import ../rules/directory { Person }
import ../rules/ids { CandidateId }
import ../rules/session { Session }
import ../rules/stock
import ../store

view CandidateScreen(id: Int) at "/candidates/{id}" in Layout {
  if store.bank.directory.candidates.get(CandidateId(id)) is some(person) {
    <CandidateDetail key={id} id={CandidateId(id)} person={person}/>
  } else {
    <NotFound what="candidate"/>
  }
}

view CandidateDetail(id: CandidateId, person: Person) {
  var is_editing = false

  live sessions = store.bank.schedule.latest_first(session => session.brief.candidate == id)

  <title>"{person.name} · Unseen"</title>
  <header>
    <hgroup><h1>{person.name}</h1><p>{person.email}</p></hgroup>
    <div class="row">
      if @sessions.is_empty() {
        <button class="ghost" on.click={remove(id)}>"Remove"</button>
      }
      <button on.click={@is_editing = true}>"Edit"</button>
      <a class="button primary" href="/sessions/new?returning={Int(id)}">"Open a session"</a>
    </div>
  </header>
  <FamilyMap sessions={@sessions}/>
  <div class="columns">
    <section>
      <h2>"Sessions"</h2>
      <SessionList sessions={@sessions} empty="There have been none, so everything is new."/>
    </section>
    <section>
      <h2>"Fresh families left"</h2>
      <StockTable shelves={stock.left_for(store.bank, id)} label="Fresh families left"/>
    </section>
  </div>
  if @is_editing {
    <PersonForm
      title="Edit this candidate"
      who={:candidate(id)}
      person={person}
      on.close={@is_editing = false}
    />
  }
}

fn remove(id: CandidateId) {
  store.change(
    "The candidate was removed.",
    (edit bank, _) => bank.remove_candidate(id),
  ) catch refusal {
    return show_refusal(refusal)
  }

  router.replace("/candidates")
}

// Every family in the bank. One that's used up links to the session that has it, and the rest are
// folded away, since a large bank has hundreds.
view FamilyMap(sessions: [Session]) {
  live families = store.bank.catalog.families_in_use()
  live unseen =
    @families.keys().filter(family => not sessions.any(it => it.counts() and it.has_family(family)))

  <section>
    <h2>"Families seen and booked"</h2>
    <div class="families">
      for family, name in @families {
        if sessions.first_where(it => it.counts() and it.has_family(family)) is some(session) {
          <a href="/sessions/{Int(session.id)}" data-status={session.status}>
            <b>{name}</b>
            <small>
              if session.status == :held { "Seen " } else { "Booked " }
              {locale.moment_date(session.starts)}
            </small>
          </a>
        }
      }
    </div>
    if not @unseen.is_empty() {
      <details>
        <summary>{@unseen.size.with_noun("unseen family", "unseen families")}</summary>
        <div class="families">
          for family in @unseen { <div>{store.bank.catalog.family_name(family)}</div> }
        </div>
      </details>
    }
  </section>
}
