import locale
import ../layout { Layout }
import ../parts/session_list { SessionList }
import ../parts/stock_table { StockTable }
import ../parts/welcome { Welcome }
import ../rules/stock
import ../store

view Overview() at "/" in Layout {
  live upcoming = store.bank.schedule.upcoming()
  live in_stock = stock.in_stock(store.bank)
  live shelves = stock.shelves(store.bank, @in_stock)
  live families = Set.of(@in_stock.map(question => question.family)).size
  live short_skills = Set.of(@shelves.filter(it => it.is_short()).map(it => it.skill)).size
  live with_gaps = @upcoming.count(session => not session.gaps().is_empty())
  live retirements = store.bank.catalog.entries.values().filter_map(entry => entry.retirement)

  <title>"Unseen"</title>
  <header>
    <hgroup>
      <h1>"A fresh question for every interview"</h1>
      <p>{locale.moment_date(store.now, :full)}</p>
    </hgroup>
    <a class="button primary" href="/sessions/new">"Open a session"</a>
  </header>
  <Welcome/>
  <dl class="stats">
    <div>
      <dt>"Upcoming sessions"</dt>
      <dd>"{@upcoming.size}"</dd>
      <dd class.danger={@with_gaps > 0}>"{@with_gaps} in need of a question"</dd>
    </div>
    <div>
      <dt>"Ready to ask"</dt>
      <dd>"{@in_stock.size}"</dd>
      <dd>"in {@families.with_noun("family", "families")}"</dd>
    </div>
    <div>
      <dt>"Retired"</dt>
      <dd>"{@retirements.size}"</dd>
      <dd>"{@retirements.count(it => it.reason == :leaked)} leaked"</dd>
    </div>
    <div>
      <dt>"Skills running short"</dt>
      <dd>"{@short_skills}"</dd>
      <dd>"of {store.bank.directory.skills.size}"</dd>
    </div>
  </dl>
  <div class="columns">
    <section>
      <h2>"Coming up"</h2>
      <SessionList sessions={@upcoming} empty="No sessions are booked."/>
    </section>
    <section>
      <h2>"Question stock"</h2>
      <StockTable shelves={@shelves} label="Question stock"/>
      <small class="muted">
        "These are families that can still be asked. A skill is short when it's below its target."
      </small>
    </section>
  </div>
}
